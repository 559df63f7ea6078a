# Notes

## Open questions about the spec
None.

## Rules that must always hold
1. A connection is never blamed for a period in which a device behind it uploaded successfully. That holds for every file that a device sent through it, whatever networks are supplied afterward.
2. Each expected file has exactly one status.
3. A late upload fills its original period, and is never mistaken for the current one.
4. A file that was accepted is never lost, and its bytes, period, receipt and status never change. After a repeat gets 200, its download gives those bytes.
5. A file that never comes is on the recovery list, and the list can be read, before its device overwrites it, whatever its grace, and the most urgent is first. Work takes a file off the list only if it names the device and holds the file's whole period.
6. Every missing or lost file is in exactly one incident: that of the work that covers it, or else under the highest connection that explains it. Work never moves a file's blame to a higher connection.
7. No device can send or read another's files.
8. Uploading a missing or lost file by hand, for the period that's listed, doesn't change who's blamed for any other file, unless it changes the device's learned period.
9. Once work is deleted, every answer is as if it had never been recorded.
10. Grace never makes a file missing sooner, and never changes whether a file that came was late.
11. Once a device's grace is taken away, every answer is as if it had never had any.
12. The file that ends a silence never shortens the period of that silence's files.

## Other rules
- A device's own file clears connections for the period that it covers, and not for the time that it arrived. It clears any period that it overlaps, even if it's late or daily, and whatever is still missing then is grouped further down.
- A file arrives again when its device repeats it. So a repeat that gets 200 after a move clears the new connections for good as well. The receipt keeps the first arrival.
- An upload for a period that already has its file ignores any `idempotency-key`, so it gets 200 even under the first upload's key.
- A repeat may use the small reserve that's left when memory is full. Past that it gets 507, since its copy can't be saved.
- A repeat gives its file a new `etag`. So a download that had been cut off, and is resumed after a repeat, gets the whole file again.
- An operator's file for a time when nothing was expected, such as a device's first, is judged as if its own length were the device's period. So it counts as awaited or silent like any other.
- A connection is known by its id, so what's cleared for good stays cleared if it's moved, or removed and listed again. The latest network alone decides which silent devices are behind it.
- A retired device's files also clear the connections that it was last behind. If its own connection is removed, they count for the next one up. A device that was retired before its place was recorded has no such connections, until it's listed and retired again.
- A shared failure takes two devices, so a lone silence is put down to the device, even if it's alone on its connection.
- While a device behind a connection isn't due yet, the connection is blamed only if the silent devices are on at least two of its branches. Otherwise the blame stays lower down until those files are missing too.
- A report's window never changes who's blamed, since a silence that reaches into it is judged whole.
- A connection may be shown with just one device's files, if the other silent devices' files are outside the window, under a higher connection or uploaded by hand.
- An incident counts only the files that are still missing or lost, and their devices. One with none left isn't shown, and one device's silence stays one incident when files are fetched from the middle of it.
- When a device sends a file that an operator had uploaded, its receipt and status don't change. A refused upload clears nothing.
- A device that has never sent anything counts for nothing in blame, and has no files on the recovery list. It shows only by its null period in `/devices`.
- A device that's left out of a new network is retired. Its key stops working, and works again if its id is listed again, even for new equipment, until a new key is issued.
- A retired device's files can still be listed and downloaded, but none are expected of it, and it can't be given more. If it comes back, the files of its time away are expected.
- If a device ends a period a second before the next begins, as in 09:00:00 to 09:14:59, that second is a missing file, and can be blamed on a connection.
- A period may end up to five minutes after the server's time, to allow for a fast clock. It may be any time in the past.
- An empty file is refused, since it would take the real one's place for good.
- Files are kept for ever, and nobody can withdraw one. So a file from a device whose clock was reset to 1970 stays, and all the time since then counts as lost or missing.
- Only a file that's newer than all of its device's others teaches the rhythm. One that an operator sends teaches the period, but not the delay.
- Files that arrive less than half a period apart count as one delay, which is the first one's. In a device's very first burst it's the last one's.
- Nothing is expected of a device before its earliest file. From then on, every second that no file covers belongs to an expected file, and the last one before a file that came may be short.
- A silence that has ended keeps its period, whatever comes later. Its deadlines follow the device's present delay, retention and grace.
- If a file comes from before a device's earliest, the time between the two has the device's present period.
- A grace that's longer than three quarters of its device's retention is accepted and shown as it's given, though it's cut short there.
- Grace counts from each file's own end. So once an outage outlasts it, the device is silent for all of that outage in choosing suspects, though its newer files are still late.
- Whether a file was late is decided as it arrives, and never changes. A device's first file isn't late.
- A device may have 100 calls open at once, and gets 429 for any more.
- Each device may store 1 TiB and ten million files. A period lasts 31 days at most, and a retention ten years.
- Work can't be recorded for a retired device. Work that's already recorded keeps its names when they leave the network, and applies again if they come back.
- A device that has both covered files and uncovered overdue ones in an outage counts as silent for all of it. So if work on one branch overruns while another branch is down, their parent can be blamed for the whole of that branch's outage, as it would be without the work.
- Two pieces of work that only hold a file's period between them don't excuse it. A file that any work excuses is in no incident, even if earlier work covers it too.
- Ids of work are compared byte by byte, so `B` is lower than `a`, and `w10` than `w9`. Incidents of work that tie on devices and end go by id.
- Work is shown with its devices in the order that they were given, and without the fields that it doesn't have. In a `PUT`, a null counts as a field that's left out, and a note's characters are Unicode code points.
