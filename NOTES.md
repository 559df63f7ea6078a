# Notes

## Rules that must always hold
1. A connection is never blamed for a period in which a device behind it uploaded successfully. That holds for every file that a device sent through it, whatever networks are supplied afterward.
2. Each expected file has exactly one status.
3. A late upload fills its original period, and is never mistaken for the current one.
4. A file that was accepted is never lost, and its bytes, period, receipt and status never change. After a repeat gets 200, its download gives those bytes.
5. A file that never comes is on the recovery list, and the list can be read, before its device overwrites it, whatever its grace, and the most urgent is first. Work takes a file off the list only if it names the device and holds the file's whole period.
6. Every missing or lost file is in exactly one incident: that of the work that covers it, or else under the highest connection that explains it. Work never moves a file's blame to a higher connection.
7. No device can send or read another's files.
8. Fetching a missing or lost file, for the period that's listed, doesn't change who's blamed for any other file, unless it changes the device's learned period.
9. Once work is deleted, or a device's grace is taken away, every answer is as if it had never been there.
10. Grace never makes a file missing sooner, and never changes whether a file that came was late.
11. The file that ends a gap never shortens the period of that gap's files.

## Other rules
### Uploads
- An empty file is refused, since it would take the real one's place for good.
- An upload for a period that already has its file ignores any `idempotency-key`, so a repeat gets 200 even under the first upload's key.
- A repeat gives its file a new `etag`, so a download that was cut off, and is resumed after a repeat, gets the whole file again.
- A repeat may use the small reserve that's left when memory is full. Past that it gets 507, since its copy can't be saved.

### Expected files
- Nothing is expected of a device before its earliest file, and its first file isn't late. So a device that has never sent anything counts for nothing in blame, and has no files on the recovery list.
- From its earliest file on, every second that no file covers belongs to an expected file, and the last one before a file that came may be short. So periods such as 09:00:00 to 09:14:59 each leave a missing file of one second, which can be blamed on a connection. And after a file from a clock that was reset to 1970, all the time since then counts as lost or missing.
- A gap between two files keeps its period, whatever comes later, but its deadlines follow the device's present delay, retention and grace. If a file comes from before a device's earliest, the gap between the two has the device's present period.
- Only a file that's newer than all of its device's others teaches the rhythm. A fetched one teaches the period, but not the delay.
- Files that arrive less than half a period apart are one burst, whose delay is the first one's. In a device's very first burst it's the last one's.

### Blame
- A device's own file clears any period that it overlaps, even if it's late or daily, and whatever is still missing then is grouped further down. A refused upload clears nothing.
- A file arrives again when its device repeats it, so a repeat after a move clears the new connections for good as well.
- A connection is known by its id, so what's cleared for good stays cleared if it's moved, or removed and listed again. The latest network alone decides which silent devices are behind it.
- A fetched file is judged by the period that was expected of its device. If nothing was expected then, as for a device's first file, it's judged as if its own length were that period.
- While a device behind a connection isn't due yet, the connection is blamed only if the silent devices are on at least two of its branches. Otherwise the blame stays lower down until those files are missing too.
- A device that has any overdue file in an outage counts as silent for all of it, even if work covers its other files or its grace keeps them late. So if work on one branch overruns while another branch is down, their parent can be blamed for the whole of that branch's outage, as it would be without the work.
- A silence that reaches into a report's window is judged whole, but an incident shows and counts only the files in the window that are still missing or lost, and their devices. So a connection may be shown with just one device's files, if the others are outside the window, under a higher connection or fetched. An incident with no files left isn't shown.
- One device's silence stays one incident when files are fetched from the middle of it.

### Retired devices
- A device that's left out of a new network is retired. Its files can still be listed and downloaded, but none are expected of it, it can't be given more, and its key stops working.
- If its id is listed again, even for new equipment, the files of its time away are expected, and its key works again until a new one is issued.
- A retired device's files also clear the connections that it was last behind. If its own connection is removed, they count for the next one up. A device that was retired before its place was recorded has no such connections, until it's listed and retired again.

### Work and grace
- Work keeps its names when they leave the network, and applies again if they come back.
- A file that any work excuses is excused even if earlier work covers it too.
- Ids of work are compared byte by byte, so `B` is lower than `a`, and `w10` than `w9`. Incidents of work that tie on devices and end go by id.
- Work is shown with its devices in the order that they were given, and without the fields that it doesn't have. In a `PUT`, a null counts as a field that's left out, and a note's characters are Unicode code points.
- A grace that's longer than three quarters of its device's retention is accepted, and shown as it's given.
