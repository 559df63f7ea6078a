# Notes

## Open questions about the spec
- **What is "a period in which a device uploaded"?** It's taken to be the period that the file covers, and not the time that it arrived. Otherwise the previous period's files, which arrive just after it ends, would clear a connection for the first period of every outage. So a late file clears its connections for its original period, and whatever is still missing then is grouped further down.
- **What if the devices behind a connection have different periods?** Any file that covers part of a period clears the connection for that period. So once a daily file has come, that day's outages above its device are shown as separate silences further down.
- **Is one silent device a connection's fault?** No. A shared failure takes two devices, so a lone silence is put down to the device, even if it's alone on its connection.
- **Is a connection blamed while some devices behind it aren't due yet?** Only if the silent devices are on at least two of its branches. Otherwise the blame stays lower down until those files are missing too. A device that has never sent anything counts for nothing either way.
- **Does a file arrive again when its device repeats it?** It's taken to. A repeat that gets 200 after a move clears the new connections for good as well, since the device did send that file through them. The receipt keeps the first arrival.
- **How does the service know when a device overwrites a file?** It can't learn that, so the operator gives each device's retention along with the tree.
- **Should a device that has never sent anything be reported?** It isn't, except by its null period in `/devices`, so its files are never on the recovery list. The network could give a period to begin with.
- **Should retiring a device end its key for good?** It doesn't, so that a network that's supplied by mistake locks nobody out. But if new equipment gets an old id, the old equipment's key works until a new one is issued.
- **Do some devices end a period a second before the next begins, as in 09:00:00 to 09:14:59?** They're taken not to. Each such second would be a missing file, and could be blamed on a connection.
- **Should an operator be able to withdraw a file?** Nobody can. So a file from a device whose clock was reset to 1970 stays, and all the time since then counts as lost or missing.

## Rules that must always hold
1. A connection is never blamed for a period in which a device behind it uploaded successfully, whatever networks are supplied afterward.
2. Each expected file has exactly one status.
3. A late upload fills its original period, and is never mistaken for the current one.
4. A file that was accepted is never lost or changed.
5. A file that never comes is on the recovery list before its device overwrites it, and the most urgent is first.
6. Each missing file is in exactly one group, under the highest connection that explains it.
7. No device can send or read another's files.
8. Uploading a missing or lost file by hand, for the period that's listed, doesn't change who's blamed for any other file, unless it changes the device's learned period.

## Other rules
- A report's window never changes who's blamed, since a silence that reaches into it is judged whole.
- A connection may be shown with just one device's files, if the other silent devices' files are outside the window, under a higher connection or uploaded by hand.
- An operator's upload fills its period, but never clears a connection. In choosing suspects it counts as a file that hasn't come, which is awaited at first and silent from when it would have been missing. It's in no incident, and an incident with no files left isn't shown.
- A silence that's put down to one device stays one incident when files are fetched from the middle of it.
- If a device later sends a file that an operator uploaded, the file is its own from then on, and clears connections as if it had just arrived. Its receipt and status don't change. A refused upload clears nothing, and files that an earlier release stored count as their devices' own.
- A device that's left out of a new network is retired. Its key stops working, and works again if the device is listed again.
- A retired device's files can still be listed and downloaded, but none are expected of it, and it can't be given more. If it comes back, the files of its time away are expected.
- A file that a device sent clears, for good, every connection that its device was behind when it arrived. A connection is known by its id, so that holds even if it's moved, or removed and listed again.
- For files that an earlier release stored, the network that's there at this one's first start stands in for the one that they arrived under.
- Such a file also clears the connections that the latest network puts its device behind, for as long as it does. That network alone decides which silent devices are behind a connection.
- A retired device's files also go on clearing the connections that it was last behind. If its own connection is removed, they count for the next one up. A device that was retired before its place was recorded clears none, until it's listed and retired again.
- A period may end up to five minutes after the server's time, to allow for a fast clock. It may be any time in the past.
- An empty file is refused, since it would take the real one's place for good.
- Files are kept for ever. Nothing removes them.
- Only a file that's newer than all of its device's others teaches the rhythm. One that an operator sends teaches the period, but not the delay.
- Files that arrive less than half a period apart count as one delay, which is the first one's. In a device's very first burst it's the last one's.
- Nothing is expected of a device before its earliest file. From then on, every second that no file covers belongs to an expected file, and the last one before a file that came may be short.
- A gap between two files keeps the period that was usual when it opened. Its deadlines follow the device's present delay and retention.
- Whether a file was late is decided as it arrives, and never changes. A device's first file isn't late.
- A device may have 100 calls open at once, and gets 429 for any more.
- Each device may store 1 TiB and ten million files. A period lasts 31 days at most, and a retention ten years.
