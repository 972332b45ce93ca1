# Notes

## Open questions
- The spec speaks of power cuts, and not of a disk that decays. Damage is reported where it can be told from a power cut, but damage to the log after the last checkpoint looks just like a torn tail, and is discarded as one, along with all that follows it. Is that enough for audit files?
- One bad sector in a summary or a chunk's header keeps the whole disk from mounting, and on a disk of tiny files that's nearly a third of the sectors. Should mounting salvage the rest? It would have to say which files may be lost.
- Should `format` draw its own secret? Without one, someone who can foresee the calls can write a file that a later mount takes for the log, and so remove or change synced files. Today the caller has to pass one. Drawing it would make every program grant the package `Random`. The same grant could key the hash of names, since 40,000 that are chosen to collide take some 60 times as long to write.
- Should a drive have an identity? A file system that's used with another one's drive isn't stopped if their sessions have the same number, as those of two new SimDisks do, and it then writes over that one's synced files. Stopping it takes another change to the port, or `Random`.
- Should `list` and `info` take the drive? After a restart they still show files that were lost. Asking the drive would stop that, but they could then only be called inside a `with`.
- Will disks ever come from someone who isn't trusted? Mounting believes a log whose checksums are good, so a forged one can make it panic or use up memory.

## Rules that must always hold
1. A file reads back as I last wrote it, however often its blocks have moved.
2. After a power cut at any write, everything that was acknowledged as synced is still there.
3. A torn tail is discarded for good. I get back my changes up to some point, each of them whole, and none after it.
4. No segment is reused while a live file or a possible recovery still needs it.
5. The disk never jams. A change that fits is accepted, and I can always remove a file, however full the disk is.
6. A change that's refused changes nothing.

## Other rules
- A path always starts from the root, and extra slashes are ignored. A name has at most 255 bytes, and can't be `.` or `..`.
- Files have no gaps, so an offset past the end is refused.
- A change needs room for what it writes beside what it replaces. So a full disk can refuse a rename, or a write that would make a file smaller.
- Once a change has failed partway, every call on files fails with `halted` until the disk is mounted again.
- Once the drive has restarted, or another mount or format has begun on it, the old file system fails with `halted` on every call that takes the drive. `list`, `info`, `space` and `stats` don't take it, and still answer from memory. If it happens during `format` or `mount`, that fails with `halted`.
- Mounting writes a checkpoint, and starts the counts in `stats` from zero.
- A damaged block fails only the calls that read it. An `append` may have a good copy of a young file's last block in memory, and then it succeeds and replaces the damaged one.
- A damaged summary in a segment that's in use fails the mount, or halts the file system when the cleaner reaches it. The cleaner also halts on a segment whose summaries don't add up to its live bytes, and a disk that's over its capacity or short of its reserve doesn't mount. There's no repair tool.
