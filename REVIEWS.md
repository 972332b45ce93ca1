# Reviews

## 2027-01-07, after clearing was added
I found no bug. The gaps below can lose data, and are for the owner to decide.

### What I tried
All of it was from a separate program that added the package as README.md says.
- Both of README.md's examples.
- 4,500 runs of 300 to 1,200 random changes, compared with the tests' model. They had clearings, moves of directories, odd and 255-byte names, disks of 5 to 24 segments, and power cuts that garbled writes. Answers, contents and space always agreed, and each mount gave the changes up to some point after the last sync.
- On those disks, single sectors and then many at once were spoiled, before a check, a rescue and a mount. No file had contents that it never had. With one bad sector outside the last sync, no loss went unreported.
- A file of 4.8 GB, and segments of 1 GiB on a disk that was filled six times and cleared in between.
- Clearing about 100,000 files from full disks of 48 MiB to 1 GiB, with names of up to 255 bytes. It took 10 to 60 ms.
- A rescue slows with the square of the directories' depth, but only matters at depths that no line would have: 15 ms for 1,000 levels, and 9 s for 400,000.
- I didn't try names that are made to collide, or files that are made to keep their CRC, which the owner has settled.

### Gaps for the owner, worst first
Segments are of the default size unless it says otherwise.

1. **One bad sector in the last sync can cost all of that sync, and README.md's advice doesn't save it.** On 48 MiB, write 100,000 files of 100 bytes to `/audit`, sync once, and spoil the sector with the 51st. The check finds damage and names 6 files. Then `sync` and rescue, as README.md says. The rescue offers no file and reports no loss, and a mount succeeds with `/audit` empty, for good. If one more file is written before that `sync`, the rescue offers all but the 6. The limit is listed, but not its size, nor that way around it. Should the advice change, or a rescue say that it dropped a tail?
2. **One bad sector in a checkpoint, and then a power cut, can cost the whole disk.** On 1 MiB with 8 KiB segments, write 1,000 files and checkpoint. Spoil sector 1, call `cut_power_after(1)`, checkpoint, and restart with `:at_random(1)`. The rescue fails with "neither checkpoint is whole", though every file is still on the disk. So it did for 9 of 20 seeds. It takes two faults, but cleaning takes checkpoints unasked, and README.md's limits don't name this pair. Should it survive them?
3. **One bad summary stops the line later, and costs the rest of its segment.** On 4 MiB, write and sync 300 files one at a time, checkpoint, and spoil the sector with the 51st. A rescue offers 50, and names none of the other 250. Clearing the damaged file and checkpointing doesn't cure it. About 26,000 writes later the cleaner reaches that segment and halts the file system, which then doesn't mount. README.md and NOTES.md allow all of this. Is that acceptable for audit files that sit for months?
4. **A long run of bad sectors makes a mount drop synced files without a word.** On 1 MiB with 8 KiB segments, write and sync 1,000 files one at a time, and spoil 48 sectors (24 KiB) from the 51st on. A rescue gets 952 back. A mount succeeds with 50, and after it a rescue also has just 50, and reports no loss. The limit is listed. Should a mount search as far as a rescue does?
5. **An image that's cut short can't be rescued at all.** Copy all but the last sector of a 4 MiB disk with 100 files to a drive of that size. `Rescue.open` fails with "the drive has shrunk", even given the segment size, though the missing sector held nothing. README.md doesn't say so. Should a rescue read what's there?
