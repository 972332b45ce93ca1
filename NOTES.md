# Notes

## Open questions
None.

## Rules that must always hold
1. A file reads back as I last wrote it, however often its blocks have moved.
2. After a power cut at any write, including during an older disk's first mount, everything that was acknowledged as synced is still there.
3. A torn tail is discarded for good. I get back my changes up to some point, each of them whole, and none after it.
4. No segment is reused while a live file or a possible recovery still needs it.
5. The disk never jams. A change that fits is accepted, and I can always remove a file or clear a path, however full the disk is.
6. A change that's refused changes nothing.
7. What I put in one file never makes, changes or removes another, even if I know every call that's made. Nor does it pass for another file in a rescue, or make a sound disk look damaged.
8. A file system or a rescue never touches a drive other than its own.
9. A rescue never gives me a file with contents that it never had, within README.md's limit on a file that's made to keep its CRC under decay. Neither a check nor a rescue changes the disk.
10. When a rescue lacks a synced change, its report says so, within README.md's limits.
11. A power cut alone never looks like damage, however the unflushed writes are lost, reordered or garbled.
12. If one bad sector damages a synced change after the last checkpoint, and a later sync added more, mounting fails with `damaged` and writes nothing.
13. Clearing removes everything under the path, and nothing else.
14. After a clearing, the space in use is just what it would be if I had removed each thing by hand.
15. One bad sector in a checkpoint, with a power cut during the next, loses nothing that was synced.
16. Damage that a check found before a successful sync is never silently discarded as a torn tail.

## Other rules
- A path always starts from the root, and extra slashes are ignored. A name has at most 255 bytes, and can't be `.` or `..`.
- Files have no gaps, so an offset past the end is refused.
- A change needs room for what it writes beside what it replaces. So a full disk can refuse a rename, or a write that would make a file smaller.
- Once a change has failed partway, every call on files fails with `halted` until the disk is mounted again.
- Once the drive has restarted, or another mount, format or rescue has begun on it, the old file system or rescue fails with `halted` on every call that takes the drive. `list`, `info`, `space` and `stats` don't take it, and still answer from memory. If it happens during `format`, `mount` or `Rescue.open`, that fails with `halted`.
- Mounting writes a checkpoint, and starts the counts in `stats` from zero.
- A damaged block fails only the calls that read it. An `append` may have a good copy of a young file's last block in memory, and then it succeeds and replaces the damaged one.
- A damaged summary in a segment that's in use fails the mount, or halts the file system when the cleaner reaches it. The cleaner also halts on a segment whose summaries don't add up to its live bytes, and a disk that's over its capacity or short of its reserve doesn't mount. Nothing is repaired in place: a rescue's files have to be copied to another disk.
- If a check finds damage in the log, or in both copies of the checkpoint, the next sync writes both copies again. That frees nothing, and doesn't count as a checkpoint in `stats`.
- A rescue ignores the segment size that it's given if the first sector is good.
- The directories in `/lost+found` are numbered from 1. One that was made after the damage, in a directory that's still in the tree, gets its own number, and is dropped if it's empty. A lost directory gets a second number if its things from before and after the damage would share a name.
- A file in `/lost+found` keeps the name that it had before a lost write, unless it was written whole again. A later rename may be of another file that got its inode number. If another file has taken that name, it goes in a numbered directory of its own, with any others like it from that directory and time.
- A left-out file in a lost directory is named by the path that it would have had in `/lost+found`, within README.md's limit on that list, and that numbered directory is there even if it's empty.
- A file that's offered as it was before the damage isn't named as left out, unless a directory on its path has since moved. The report only says that something may be out of date.
- If a write's digest is wrong and no block's CRC shows where, a rescue leaves out every file with a block in that write.
