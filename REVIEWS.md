# Reviews

## 2027-01-07, after clearing was added
I found no bug. The gaps below can lose data, and are for the owner to decide.

### What I tried
All of it was from a separate program that added the package as README.md says.
- Both of README.md's examples.
- 4,500 runs of 300 to 1,200 random changes, compared with the tests' model. They had clearings, moves of directories, odd and 255-byte names, disks of 5 to 24 segments, and power cuts that garbled writes. Answers, contents and space always agreed, and each mount gave the changes up to some point after the last sync.
- On those disks, single sectors and then many at once were spoiled, before a check, a rescue and a mount. No file had contents that it never had. With one bad sector outside the last sync, no loss went unreported.
- A file of 4.8 GB, and segments of 1 GiB on a disk that was filled six times and cleared in between.
- Clearing about 100,000 files from full disks of 48 MiB to 1 GiB, with names of up to 255 bytes. It took 10 to 60 ms.
- A rescue slows with the square of the directories' depth, but only matters at depths that no line would have: 15 ms for 1,000 levels, and 9 s for 400,000.
- I didn't try names that are made to collide, or files that are made to keep their CRC, which the owner has settled.

### Gaps for the owner, worst first
Segments are of the default size unless it says otherwise.

1. **One bad sector in the last sync can cost all of that sync, and README.md's advice doesn't save it.** On 48 MiB, write 100,000 files of 100 bytes to `/audit`, sync once, and spoil the sector with the 51st. The check finds damage and names 6 files. Then `sync` and rescue, as README.md says. The rescue offers no file and reports no loss, and a mount succeeds with `/audit` empty, for good. If one more file is written before that `sync`, the rescue offers all but the 6. The limit is listed, but not its size, nor that way around it. Should the advice change, or a rescue say that it dropped a tail?
2. **One bad sector in a checkpoint, and then a power cut, can cost the whole disk.** On 1 MiB with 8 KiB segments, write 1,000 files and checkpoint. Spoil sector 1, call `cut_power_after(1)`, checkpoint, and restart with `:at_random(1)`. The rescue fails with "neither checkpoint is whole", though every file is still on the disk. So it did for 9 of 20 seeds. It takes two faults, but cleaning takes checkpoints unasked, and README.md's limits don't name this pair. Should it survive them?
3. **One bad summary stops the line later, and costs the rest of its segment.** On 4 MiB, write and sync 300 files one at a time, checkpoint, and spoil the sector with the 51st. A rescue offers 50, and names none of the other 250. Clearing the damaged file and checkpointing doesn't cure it. About 26,000 writes later the cleaner reaches that segment and halts the file system, which then doesn't mount. README.md and NOTES.md allow all of this. Is that acceptable for audit files that sit for months?
4. **A long run of bad sectors makes a mount drop synced files without a word.** On 1 MiB with 8 KiB segments, write and sync 1,000 files one at a time, and spoil 48 sectors (24 KiB) from the 51st on. A rescue gets 952 back. A mount succeeds with 50, and after it a rescue also has just 50, and reports no loss. The limit is listed. Should a mount search as far as a rescue does?
5. **An image that's cut short can't be rescued at all.** Copy all but the last sector of a 4 MiB disk with 100 files to a drive of that size. `Rescue.open` fails with "the drive has shrunk", even given the segment size, though the missing sector held nothing. README.md doesn't say so. Should a rescue read what's there?

## 2027-01-07, a second look
I found six bugs, and one more gap for the owner. Five of the bugs are in what a rescue offers or reports, or in what a check says.

### Bugs, worst first
Unless it says otherwise, the disk is 1 MiB with 8 KiB segments, and is restarted with `:nothing` before a rescue. To *save* is to write and then sync. In 1, 3, 4 and 6, `may_lack_more` is true, as it is after any damage to the log.

1. **A rescue loses a sound file that was renamed after a second bad sector, and doesn't name it.**
   - Input: save "first" to `/a`, "812 g" to `/draft` and "second" to `/b`. Rename `/draft` to `/loaf-1`, and sync. Save "790 g" to `/draft`. Spoil the sectors with "first" and "second", and rescue.
   - Right: "812 g" is offered too, since README.md says that files written whole after the damage, and not since removed, go under `/lost+found`. Neither its write nor its rename was damaged. At the least, `left_out` names `/loaf-1`.
   - Seen: the only file is `/lost+found/1/draft`, with "790 g", and `left_out` is empty. Without the last save, "812 g" is offered.
2. **A rescue leaves out a file that's in no bad sector, and a check goes on finding damage after the damaged files are gone.**
   - Input: write 1,500 letters "a" to `/a`, "crust" to `/rye` and 1,500 letters "b" to `/b`, on 4 MiB with default segments, and checkpoint. Spoil the sectors just before and just after the one with "crust". The check names `/a` and `/b`. Remove both, checkpoint, check, and rescue.
   - Right: the check finds no damage, since README.md says that damage to a removed file stops counting at the next checkpoint. The rescue offers `/rye`, since neither bad sector holds any of it. README.md only says so for one sector, but no limit allows this for two.
   - Seen: `has_damage` is true with no file named, and the rescue offers nothing and leaves out `/rye`. A mount reads "crust" from it. So someone who follows README.md, and moves to a fresh disk by a rescue, loses a good file.
   - One flipped bit does the same to a check. Write "weight 000" to "weight 099" to 100 files, checkpoint, and flip a bit of "weight 060" through `Drive.write`. Remove that file and checkpoint. The other 99 all read back, but the check finds damage, also after a mount, and a rescue leaves out 51 of them.
3. **After one bad sector, the report puts a lost file in another directory, where it never was.**
   - Input: make `/monday`, and sync. Clear `/monday`, make `/sunday`, and save 600 letters "a" to `/sunday/log`. Append "b" to it, and sync. Spoil the sector with "sunday", and rescue.
   - Right: `left_out` has `/lost+found/1/log`, as NOTES.md says for a file in a lost directory. That's what it has if `/monday` isn't cleared.
   - Seen: it has `/monday/log`, which never existed. So the loss of today's file reads as the loss of an expired one. If `/monday` had a `log` of its own, `left_out` is empty. Tiny files do it too: with 500 files of 99 bytes in `/sunday` and a later sync, it names `/monday/loaf-54`.
4. **After one bad sector, a lost file whose name survives isn't named, if it's as long as one that was just removed.**
   - Input: save "812 g" to `/loaf-1`. Remove it, and save "790 g" to `/draft`. Rename `/draft` to `/loaf-2`, and sync. Spoil the sector with "790 g", and rescue.
   - Right: `left_out` has `/loaf-2`, which isn't offered and whose name is in a sound write. That's what it has with "1790 g" in place of "790 g".
   - Seen: only `/loaf-1` is offered, with "812 g", and `left_out` is empty. Inspection files are often all of one size.
5. **A directory that once had a backlog stays slow to list, however few files it has now.**
   - Input: on 48 MiB with default segments, write 300,000 files of one byte to `/in`, and `remove` each. Then, a million times, write one file to `/in`, list `/in`, and remove what's listed.
   - Right: about 0.3 s, which is what it takes with no backlog, or with a mount after the backlog. SPEC.md asks for floods of files in seconds.
   - Seen: 138 s. With 300,000 rounds it's 39 s.
6. **After one bad sector, the report names a file that's offered, if its directory was renamed.**
   - Input: make `/today`, save 5,000 letters "a" to `/today/log`, and save "spoiled" to `/x`. Append "b" to the log, rename `/today` to `/monday`, and sync. Spoil the sector with "spoiled", and rescue.
   - Right: `left_out` is empty, since NOTES.md says that a file that's offered as it was before the damage isn't named.
   - Seen: `/today/log` is offered, and `left_out` has `/monday/log`.

### A gap for the owner
**A sector that goes back to its older bytes can undo a synced write, with no warning after a restart.** On 64 KiB, save "weight 0000" to "weight 1999" to `/a` in turn, and checkpoint. Give the sector with "weight 1999" the bytes that it had 200 saves earlier, as a drive would that lost a flushed write. A check on the running file system names `/a`. But after a restart a rescue gives "weight 1711" and reports no loss, a mount reads the same, and a check finds no damage. Such a drive breaks the port's rules, and README.md names the case. But it says that the older bytes need the same CRC, and these didn't. Should this be caught, or the limit be reworded?

### What else I tried
All of it was from a separate program that added the package. The first review asked whether a rescue's contents were right, so I asked whether it offers and names all that it should.
- 36,800 rescues and mounts after random changes, each with one bad sector outside the last sync. It was spoiled, zeroed, made random, or had one bit flipped. No file had wrong contents, and no loss went unreported. The tree always stood as it had before the damage, and every file that was later written whole was offered. Only `left_out` was wrong, as in 3 and 6.
- Four earlier versions, built from b86c7ff, d2c7b62, c4a2b5a and a4f2691. Disks went back and forth between them and today's 9,600 times, with power cuts. Every mount, check and rescue was right, also with a bad first sector.
- Seven everyday patterns of names, with 425,000 in one directory at a time. All were about as fast. 100,000 names that were made to collide took 3 s to write and 4 s to mount, which README.md's limit covers.
- A rescue of a 100 MiB file with 200,000 appends, on 1 GiB. It took 0.4 s with a bad sector before the file, and 13 s with another before the appends.
- The demo with no loaves, too many loaves, too small a disk and bad arguments.
