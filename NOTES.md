# Notes

## Rules that must always hold
1. A file reads back as I last wrote it, however often its blocks have moved.
2. After a power cut at any moment, everything that was acknowledged as synced is still there. That includes a cut during an older disk's first mount, and a cut during a checkpoint when the one before it has a bad sector.
3. A torn tail is discarded for good. I get back my changes up to some point, each of them whole, and none after it. A power cut alone never looks like damage, however the drive's unflushed writes are lost, reordered or garbled.
4. Damage to the log never passes for a torn tail if it's one bad sector in a synced change and a later sync added more, or if a check found it before a successful sync. Mounting then fails with `damaged` and writes nothing.
5. No segment is reused while a live file or a possible recovery still needs it.
6. The disk never jams. A change that fits is accepted, and I can always remove a file or clear a path, however full the disk is.
7. A change that's refused changes nothing.
8. Clearing removes everything under the path and nothing else, and leaves just the space in use that removing each thing by hand would.
9. What I put in one file never makes, changes or removes another, even if I know every call that's made. Nor does it pass for another file in a rescue, or make a sound disk look damaged.
10. A file system or a rescue never touches a drive other than its own, and neither a check nor a rescue changes the disk.
11. Within README.md's limits, a rescue never gives me a file with contents that it never had, and its report says so when it lacks a synced change.

## Other rules
- A path always starts from the root, and extra slashes are ignored. A name has at most 255 bytes, and can't be `.` or `..`.
- Files have no gaps, so an offset past the end is refused.
- A change needs room for what it writes beside what it replaces. So a full disk can refuse a rename, or a write that would make a file smaller.
- Once a change has failed partway, every call on files fails with `halted` until the disk is mounted again.
- Once the drive has restarted, or another mount, format or rescue has begun on it, the old file system or rescue fails with `halted` on every call that takes the drive. So does a `format`, a `mount` or a `Rescue.open` that's under way. `space` and `stats` still answer from memory.
- Mounting starts the counts in `stats` from zero, and its own checkpoint counts as the first.
- A damaged block fails only the calls that read it. An `append` may have a good copy of a young file's last block in memory, and then it succeeds and replaces the damaged one.
- The cleaner halts the file system at a segment whose summaries don't add up to its live bytes. A disk that's over its capacity or short of its reserve doesn't mount.
- If a check finds damage in the log, or in both copies of the checkpoint, the next sync writes both copies again. That frees nothing, and doesn't count as a checkpoint in `stats`.
- A rescue ignores the segment size that it's given if the first sector is good.
- The directories in `/lost+found` are numbered from 1. One that was made after the damage, in a directory that's still in the tree, gets its own number, and is dropped if it's empty. A lost directory gets a second number if its things from before and after the damage would share a name.
- A file in `/lost+found` keeps the name that it had before a lost chunk, unless it was written whole again. A later rename may be of another file that got its inode number. If another file has taken that name, it goes in a numbered directory of its own, with any others like it from that directory and time.
- A left-out file in a lost directory is named by the path that it would have had in `/lost+found`, within README.md's limit on that list, and that numbered directory is there even if it's empty.
- A file that's offered as it was before the damage isn't named as left out, unless a directory on its path has since moved. The report only says that something may be out of date.
- If a chunk's digest is wrong and no block's CRC shows where, a rescue leaves out every file with a block in that chunk.
