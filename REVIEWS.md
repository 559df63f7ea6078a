# Reviews

## 2027-01-09, at d5917ce
One bug. Everything below was seen on the built server.

### Bug: the recovery list can't be read once about a million separate runs of files are missing
**Input.** 5,000 devices, ten to a site, each keeping its files for 30 days, with ids like `SubNetwork=North,MeContext=site-00001,ManagedElement=1`. With its own key, each sends every other quarter-hour's file for the last 100 hours, which is 200 files each. Then `GET /recovery?limit=1`.

A quicker way to see it, in ten seconds: give each of those devices one quarter-hour's file that ended 20 days ago. Record 190 pieces of work that each name all 5,000, for one of their quarter-hours in each of the last 190 hours. Then ask the same.

**The right answer** is 200, with the most urgent file. The spec promises operators this list, and rule 5 in NOTES.md says that a file that never comes is on it before it's overwritten. The network is a tenth of the largest that's allowed, and README.md gave no limit for this route. Over 30 days, 200 separate misses are 7% of a device's files.

**What it did.** 507 `over_memory`, "ask for less at a time", with `limit=1` as with the default, and again after a restart. The route has no window, so there's no less to ask for, and no device's files can be seen on the list. The process was using 440 MB of the machine's 24 GB, and `/incidents` answered for the same ten days in 0.6 s. With 175 files each, the list still worked. By the quicker way, it also failed with ids like `d1` at 300 pieces of work, and with 50,000 devices at only 20 breaks in each one's silence.

### For the owner to decide
These look deliberate, and all but the first are in README.md or NOTES.md. I tried each, and each could hurt a user. Hill and vale are as in TICKET.md.
1. **A damaged file can't be replaced.** After a stored file is cut short on disk, its download gets 503. Its device's repeat gets 200, which tells it that the file is safe, and the download still gets 503.
2. **A long grace is cut short without a word.** With a day's retention, a grace of 80,000 is accepted and shown, but files are `missing` from 64,800 seconds. The ticket says `late`. This is the open question in NOTES.md.
3. **A device whose only file came late can die unnoticed.** One that sent a single file ten hours after its period had 40 `pending` files, and no incident. Loading an archive with the devices' keys, as README.md advises, teaches the same kind of delay.
4. **A device that has never sent anything** is in no incident, and has nothing on the recovery list.
5. **A retired device's key works again** when its id is listed again, and downloads that id's files. So scrapped equipment's key would work for its replacement.
6. **No file can be withdrawn.** One file dated 1970, from a healthy device, put 89 files that never existed on the recovery list.
7. **Periods that end at :14:59 raise false alarms.** Four healthy devices with eight files each gave six incidents on core, and 24 one-second files to recover. Each of those seconds is a separate run, as in the bug above.
8. **One file can break up a real outage.** A day-long file from a third device on hill turned 184 of a's and b's files into two lone incidents. So did a file that came under a mistaken network, or was repeated under one, for its own period and even after the correction.
9. **Blame can go too high.** In an archive loaded with an operator's token, a's and d's unrelated misses, 45 minutes apart, were put down to core. When work on hill overran while vale was down, core also got vale's files from during the work.
10. **Moving a device rewrites past work.** Once a and b were moved to vale, the files that work on hill had covered became two failures.

### What else I tried, and found sound
- The ticket's cases 1 to 6, and grace at and past its limits, or as odd JSON.
- 4,800 random histories with unaligned and changing periods, grace, work and files uploaded by hand. They checked rules 1, 6 and 8, the recovery list's order and pages, that a window changes no suspect, and that neither grace nor work moves blame higher.
- Strangers, another device's key, a key replaced during an upload, repeats and idempotency keys, 32 uploads racing for a period, and a kill after 5,000 accepted files.
- Uploads that were cut off, partial, compressed or trickled for 70 s. Times in 1970 and 9999, odd ids, and huge offsets.
- Five of the largest networks in a row, each with all new ids (4 s each).
- A second server on the same data, which is refused. A journal that's cut short is refused after a clean stop. After a kill, it's taken for a torn write, and the later files are forgotten, with a line in the log.

I didn't try the quotas, an earlier release's data, or the limits that README.md gives for `/incidents`, `/work` and a very long file.
