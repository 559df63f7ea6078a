# Reviews

## 2027-01-09, at d5917ce
One bug. Everything below was seen on the built server.

### Bug: the recovery list can't be read once about a million separate runs of files are missing
**Input.** 5,000 devices, ten to a site, each keeping its files for 30 days, with ids like `SubNetwork=North,MeContext=site-00001,ManagedElement=1`. With its own key, each sends every other quarter-hour's file for the last 100 hours, which is 200 files each. Then `GET /recovery?limit=1`.

A quicker way to see it, in ten seconds: give each of those devices one quarter-hour's file that ended 20 days ago. Record 190 pieces of work that each name all 5,000, for one of their quarter-hours in each of the last 190 hours. Then ask the same.

**The right answer** is 200, with the most urgent file. The spec promises operators this list, and rule 5 in NOTES.md says that a file that never comes is on it before it's overwritten. The network is a tenth of the largest that's allowed, and README.md gave no limit for this route. Over 30 days, 200 separate misses are 7% of a device's files.

**What it did.** 507 `over_memory`, "ask for less at a time", with `limit=1` as with the default, and again after a restart. The route has no window, so there's no less to ask for, and no device's files can be seen on the list. The process was using 440 MB of the machine's 24 GB, and `/incidents` answered for the same ten days in 0.6 s. With 175 files each, the list still worked. By the quicker way, it also failed with ids like `d1` at 300 pieces of work, and with 50,000 devices at only 20 breaks in each one's silence.

### For the owner to decide
These look deliberate, and all but the first are in README.md or NOTES.md. I tried each, and each could hurt a user. Hill and vale are as in TICKET.md.
1. **A damaged file can't be replaced.** After a stored file is cut short on disk, its download gets 503. Its device's repeat gets 200, which tells it that the file is safe, and the download still gets 503.
2. **A long grace is cut short without a word.** With a day's retention, a grace of 80,000 is accepted and shown, but files are `missing` from 64,800 seconds. The ticket says `late`. This is the open question in NOTES.md.
3. **A device whose only file came late can die unnoticed.** One that sent a single file ten hours after its period had 40 `pending` files, and no incident. Loading an archive with the devices' keys, as README.md advises, teaches the same kind of delay.
4. **A device that has never sent anything** is in no incident, and has nothing on the recovery list.
5. **A retired device's key works again** when its id is listed again, and downloads that id's files. So scrapped equipment's key would work for its replacement.
6. **No file can be withdrawn.** One file dated 1970, from a healthy device, put 89 files that never existed on the recovery list.
7. **Periods that end at :14:59 raise false alarms.** Four healthy devices with eight files each gave six incidents on core, and 24 one-second files to recover. Each of those seconds is a separate run, as in the bug above.
8. **One file can break up a real outage.** A day-long file from a third device on hill turned 184 of a's and b's files into two lone incidents. So did a file that came under a mistaken network, or was repeated under one, for its own period and even after the correction.
9. **Blame can go too high.** In an archive loaded with an operator's token, a's and d's unrelated misses, 45 minutes apart, were put down to core. When work on hill overran while vale was down, core also got vale's files from during the work.
10. **Moving a device rewrites past work.** Once a and b were moved to vale, the files that work on hill had covered became two failures.

### What else I tried, and found sound
- The ticket's cases 1 to 6, and grace at and past its limits, or as odd JSON.
- 4,800 random histories with unaligned and changing periods, grace, work and files uploaded by hand. They checked rules 1, 6 and 8, the recovery list's order and pages, that a window changes no suspect, and that neither grace nor work moves blame higher.
- Strangers, another device's key, a key replaced during an upload, repeats and idempotency keys, 32 uploads racing for a period, and a kill after 5,000 accepted files.
- Uploads that were cut off, partial, compressed or trickled for 70 s. Times in 1970 and 9999, odd ids, and huge offsets.
- Five of the largest networks in a row, each with all new ids (4 s each).
- A second server on the same data, which is refused. A journal that's cut short is refused after a clean stop. After a kill, it's taken for a torn write, and the later files are forgotten, with a line in the log.

I didn't try the quotas, an earlier release's data, or the limits that README.md gives for `/incidents`, `/work` and a very long file.

## 2027-01-09, at 1739c3a
Three more bugs, worst first. Everything below was seen on the built server. The `/recovery` bug above is still there.

### Bug 1: a short file that ends an outage changes which files the outage is missing, for good
**Input.** A device sends five quarter-hours, up to 09:30. It restarts at 09:37, so it sends 09:30–09:37 and 09:37–09:45, and then goes silent. Its period is still 900, and its list of files expects 09:45–10:00, 10:00–10:15 and so on. Another restart brings it back, and it sends 12:40–12:45, and then quarter-hours again. Then `GET /recovery`.

**The right answer** is 12 files: the quarter-hours from 09:45, and 12:30–12:40. NOTES.md says that a gap between two files keeps the period that was usual when it opened, and that was 900.

**What it did.** It listed 22 files of eight minutes: 09:45–09:53, 09:53–10:01 and so on. The device never made those, and the ones that it did make aren't on the list (rule 5). The incidents count the same 22. It stayed so after the device's period was 900 again, and after a restart.

Two short files are enough if they're of one length. With just 09:30–09:35 before the silence, and 12:40–12:45 after it, there were 37 five-minute files in place of 13.

### Bug 2: the first start on an earlier release's data can fail for good, and then neither release starts
**Input.** Store this with the release at 4051795, stop it, and start the present one on its data. There are 1,000 sites, each at the end of its own chain of ten links under core, with ids like `SubNetwork=North,MeContext=chain-00001,MicrowaveLink=hop-01`. Each site has `cell-N`, whose files have 500 separate gaps, and `router-N`, whose files cover the same 500 days with none.

A quicker way to see it, in three minutes: a and b are 100 levels down, and the connections' ids have 200 characters. a sends every other quarter-hour, 15,000 times, and b sends a file for each of the last 321 days.

**The right answer** is that it starts. Both networks are within the limits, and the earlier release served them. README.md says only that the first start takes longer.

**What it did.** After six minutes (two, by the quicker way) it exited with "a change can write at most 268435456 bytes", and it did so again on the next start. The earlier release then refused the data too, since it "would have to drop the table cleared". So nothing takes uploads, while the devices go on overwriting their files. The `go-back:` line from the log did let the earlier release start, which I tried on the quicker case, but there's no way to upgrade. With 400 gaps each, the first start worked, and took 337 s.

### Bug 3: a file can take three times the memory that README.md gives as the most
**Input.** 200 devices with ids of 200 characters send 900,000 files, with no gaps. Restart the server after each 300,000, with `STET_MEMORY=1G` and `STET_VERBOSE=1`, and read the memory in use from its log.

**The right answer** is "up to about 200 bytes" a file, or a README.md that gives the real figure. An owner sizes the machine by it, and files are never removed.

**What it did.** It used 181, 342 and 527 MB, which is about 600 bytes a file. With 2,000 devices whose ids had 54 characters, and `STET_MEMORY=128M`, uploads got 507 from 195,000 files on. At 200 bytes each, those would take 39 MB of the 96 that it allows.

### For the owner to decide
These follow from README.md or NOTES.md. I tried each, and each could hurt a user.
1. **Memory runs out in the end, and nothing can be removed.** Uploads then get 507, while `/healthz` still says `ok`. Even at 200 bytes a file, 50,000 devices that send every quarter-hour add about 1 GB a day.
2. **A device that sends a batch with its newest file first never has its rhythm learned.** One that always sent four files at a time, and skipped none, had a delay of 1 s. It was on the recovery list before every batch, and 27 of its 36 files were `received_late`. Sent oldest first, the same batches raised no alarm once they were learned.
3. **After a file that's cut short, expected files no longer follow the device's clock.** With 09:30–09:37 as its last file, a quarter-hourly device is listed as missing 09:37–09:52, 09:52–10:07 and so on. So its real 09:45–10:00 is overwritten seven minutes before the list says.
4. **The limit on a very long file is real.** A month's file got 413 a hundred levels down, beside a neighbor that skipped every other minute, and held up another device's upload for a second. An operator could upload it. At 30 levels, with short ids, it was accepted.

### What else I tried, and found sound
- Data from four earlier releases (d2fb0e0, 4051795, 46dbb58 and 7e82715), with 200 devices, outages and retired devices. Reports, keys and every file were the same afterward, even with ten kills in and around the first start. Going back is refused as README.md says, and harms nothing.
- Learning in real time, with periods of eight seconds: steady, slow and batching devices, a fast clock, and catching up at once or slowly.
- 50,000 silent devices with 1,500 pieces of future work (`/incidents` in 3.5 s), and a page of `/work` that names 1.5 million devices. Also 1,000 devices that were switched off every night for three years (`/recovery` in 2.4 s).
- The largest file, sent in 16-byte chunks, read slowly, and read by 24 callers at once. Its repeats and refusals leave nothing on disk.
- Paging with odd ids, a leap second, and a period across a change of the clocks.

I didn't reach the quotas, or the 507 of `/incidents` or `/work`, and didn't move the machine's clock.
