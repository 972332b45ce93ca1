# The design of bakefs
This page is for someone who is changing the package. It uses the terms that README.md explains, and these:
- An *inode* is the record of a file's or a directory's name, parent and size.
- An *entry* is an inode or a block in the log, and it's *live* until it's replaced or removed.
- A *session* begins when a drive is formatted, mounted or opened for a rescue, and lasts until the next of those or a restart.

## How it works
- **The log.** Blocks are packed end to end, so a tiny file takes its contents, its name and 33 bytes. Each chunk ends with its summary, and its digest is keyed by its link, which gives its place in the log (core/chunk.stet, core/digest.stet). core/log.stet writes chunks, and core/scan.stet reads a segment back.
- **Checkpoints** hold one bit for each block and inode, to say whether it's live, and are written in two copies. Both are read first, and the one that a mount would load is replaced last. Each checkpoint has a new random salt, from which the log's links and keys follow, so no file that's left on the disk can have them. Mounting reads the segments in use, and then the log up to the first torn chunk (core/checkpoint_format.stet, core/checkpoint.stet, core/recovery.stet, core/restorer.stet).
- **Damage or a torn tail.** Each chunk's link says how many came before it, and whether those had been flushed, under a keyed hash of its own sector. So later chunks can be found past a break, and one that follows a flush shows that the break is no power cut's (core/chain.stet, core/trail.stet). When a check has found the log damaged, the next sync says the same in a *postscript* to both copies of the checkpoint, which takes no room in the log.
- **A rescue** replays whichever entries can be read. After damage to the log it starts again from nothing, so blocks from its two sides are never joined (core/survey.stet, core/salvage.stet, core/remains.stet). core/aftermath.stet has its guesses across lost chunks, and core/shelving.stet has the rule for where each file ends up.
- **Clearing** logs an ordinary removal for each thing, all in one chunk, so the disk format has nothing new for it. If a segment couldn't hold them, a checkpoint stands for them instead (core/clearing.stet).
- **The cleaner** ranks segments by free space × age ÷ the cost of reading and recopying. It copies what's live into segments of its own, apart from new data. The old ones are freed after the next checkpoint (core/policy.stet, core/cleaner.stet).
- **Space for cleaning.** A fifth of each segment is spared. Two open segments and a reserve of 1 in 64, or at least two, don't count either. So a large disk holds about 77% of its size (core/layout.stet).
- **Caching.** All names and block addresses are in memory, in about 55 bytes for a file of one block with a name of up to 15 bytes (core/tree.stet). So are the directories of the last few paths that were changed (core/shortcuts.stet), and the last two segments of new data, from which `append` takes a file's last block (core/log.stet). Reads go to the drive for all that's been written to it.

## Speed
bench/load.stet is the load that the package is tuned on: five million loaves on a 48 MiB disk, each written, added to twice, read, and then removed or kept for audit. bench/unusual.stet times other kinds of load.

    $ stet build bench/main.stet -o tmp/bench && time tmp/bench

On a 48 MiB disk that's full with 970,000 files, a check takes about 0.2 s, and a rescue under 1 s and about 400 MB. Clearing them all takes under 0.2 s, and clearing 100,000 files under 10 ms. The time to list a directory follows what's in it now, however much it once held.

## The proofs in detail
The proofs cover calls that return or fail, and don't rule out a panic. Three things that the rules below rely on are only tested:
- That files survive a power cut. The proofs know what the drive is sent, and not what it holds.
- That each file keeps its contents and its size when the cleaner moves it.
- That each directory's table of names stays right, so that a path leads to the right thing and `list` shows what's there.

**The disk doesn't jam** (core/cleaner.stet, core/policy.stet)
- Between any two calls, unless it has halted, the file system has two open segments, its live bytes are within the capacity, and the cleaner's reserve is free. Every change keeps that so, and mounting checks it.
- A change that's otherwise allowed is refused with `no_space` exactly when the bytes that it would log don't fit in what's left of the capacity. `remove` and `clear` never are. That those bytes and the capacity are the documented numbers is only tested.
- When free segments are short, the cleaner finds one to clean, has room for its copies, and ends each round with more free bytes. So it needs only so many rounds, and the change then fits without touching the reserve.
- That needs a sound disk. If the cleaner meets a damaged summary, the file system halts, even in `remove` or `clear`, and the disk has to be rescued.
- Three things are checked as it runs: that a segment's live entries add up to its count, that copying them leaves nothing live in it, and that a checkpoint fits its sectors. That the loops inside a round end is only tested.

**No segment is reused too soon** (core/usage.stet, core/tree.stet, core/checkpoint.stet, core/checkpoint_format.stet)
- Every inode and block that a file or a directory has is marked live, through changes, cleaning and mounting. So its segment is neither free nor left out of a checkpoint.
- A segment's count of live bytes is the total of just the entries that are marked live. That no entry stays marked once it's no longer needed is only tested.
- Only a checkpoint frees a segment, only when it's closed with nothing live, and only after both copies of the checkpoint have been written and flushed.
- The copy that's chosen just before, as a mount would choose it, is only replaced once the other has been written and flushed.
- Both copies read back as they were saved. Choosing the newer whole one, and rebuilding the files from it and the log, is only tested.
- A chunk is only written inside an open segment, after all that's there. Nothing else but checkpoints, their postscripts and formatting writes to the drive.

**A sync sends everything** (bakefs.stet, core/log.stet, core/chunk.stet)
- Logging a change ends by queuing its inode or its removal in memory, as bytes that read back as just that. That each call logs its change, and the right one, and that a longer file is cut into the right blocks, is only tested.
- The log never drops what it has queued. `sync` succeeds only after all of that has been written at the end of the log, linked to what came before and with a checksum and a digest that match, and the drive has then been flushed. `checkpoint` sends all of it too.
- It also succeeds only if the drive says, before the writes and after the flush, that it hasn't restarted or been opened again.

**A restart or a wrong drive is noticed** (bakefs.stet, core/session.stet)
- Unless the drive says that it's in the file system's session, no call on that file system reads, writes or flushes the drive, or changes anything. That the call then fails with `halted`, and that no other drive says so, is only tested.
- Every read and flush of the drive fails unless the drive says afterward that the session has lasted. That each caller then stops is only tested.

**Checks, rescues and damaged logs** (bakefs.stet, core/recovery.stet, core/trail.stet, core/chain.stet, core/remains.stet)
- Neither `check` nor opening or reading a rescue writes to the drive or flushes it. A rescue's `read` and `read_at` only read a drive that says it's in the rescue's session.
- Where the log breaks off, mounting searches for later chunks, and writes nothing unless that search reports no damage. It reports damage exactly when the checkpoint's postscript, or one of the chunks that it found, says that the log had been flushed past the break. Finding those is only tested.
- A check leaves the files and the log as they were, and can only add a note that asks for a postscript. A sync that succeeds writes both copies of the checkpoint exactly when there's such a note, and only after flushing the log. That the check makes the note when it should, and that the copies then have the right postscript, is only tested.
- A chunk only says that earlier ones were flushed after a flush that succeeded, or a checkpoint. The link in which it says so reads back as it was made.
- A file counts as whole in a rescue only if it lacks no block and its blocks add up to its size, which is checked for each file. That they're the right blocks is only tested.

**Clearing takes just what's under the path** (bakefs.stet, core/clearing.stet, core/tree.stet)
- `clear` picks what the path leads to, and just what the directories' tables have under that, at any depth. It returns how many of those are files.
- Their inodes are then gone from memory, and every other inode keeps its parent, its name and its blocks. That the cleared name leaves its directory, and that the others there can still be found and listed, is only tested.
- The removals free just the space that removing each thing alone would. That any cleaning before them leaves the space in use as it was is only tested.
- Either nothing is written to the drive between its first removal and its last, or a checkpoint follows them. That the removals are otherwise logged, so that the files stay gone after a sync and a mount, is only tested.

**A refused change changes nothing** (bakefs.stet)
- If a change fails and the file system hasn't halted, every file is as it was, and nothing was written. That a refusal doesn't halt it is only tested, except for `no_space`.

**The tuned parts**
- The fixed-size copies copy the bytes that they're given, and harm no earlier block (core/copying.stet).
- The fast path for writing one block keeps the file's contents in memory, and they don't change while they're kept. Appending to a block that's in memory gives just its old bytes and then the new ones. A segment that's opened again isn't answered from what it held before (core/log.stet, core/volume.stet). Reading a block, from memory or the drive, is only tested.
- A packed name stands for one name only, and reads back (core/name.stet). Sorting names is only tested, as is that a long name's text is kept until its file goes.
- A directory's table finds every child that's in it and no other, however hashes collide, as long as each is added once and always given the same hash (core/directory.stet). That it's always used that way is only tested. The table shrinks as it empties, to at most 64 slots for each child and 64 more.
- A remembered directory is only used for the very path that it was remembered by, and all are forgotten when any directory is moved, renamed or removed (core/shortcuts.stet, core/tree.stet).

## The tests in detail
A test of a bad sector goes in tests/decay/, whose helpers.tests says in which file. tests/faults.tests has the ways to harm a drive, and tests/images.tests has disks that earlier versions wrote.

- Files read back as last written, and each call gets the right answer or the right error. Random calls, with odd names and paths, are compared with a model that shares no design with the package. Its disks are small enough to be cleaned all the time, and have segments of 8 KiB, of the default 256 KiB and of odd sizes.
- Synced changes survive and torn tails are discarded. The power is cut at every write and flush of several runs, with the drive's writes lost, reordered and garbled, and again and again on one disk, including while it mounts. Both are checked against the model, with segments of 8 KiB and of 256 KiB.
- They also survive a bad sector in either copy of the checkpoint, with a cut at every write and flush of the next one, whether it's asked for or cleaning takes it.
- A clearing is whole or undone after a cut at every write and flush, at sizes on both sides of a segment, and on a full disk. A rescue doesn't bring back what was cleared from a directory that it has lost.
- Synced changes also survive a restart that fails no call, before every read, write and flush. A torn chunk is discarded even if the bytes that it leaves have the right CRCs.
- A file's contents never pass for the log, even if their writer knows every call and the secret. Nor do they finish a torn chunk, even with the right CRCs and xxHashes. That rests on a 64-bit salt that can't be guessed, and on the digest, which no cryptographer has reviewed.
- A disk from before salts, or from before numbered links, keeps its files through a power cut at every write and flush of its first mount.
- A file system that's kept through a restart, or past another mount or format, fails with `halted` and leaves the drive alone. So does one that's given another drive, as three lines' drives are mixed up, copied and mounted at random.
- What a check finds, what a rescue offers and reports, and that mounting refuses a damaged log. Each sector of well-cleaned disks, which hold another disk's log as a file, is spoiled in turn, and then many at once. Every file that's offered is compared with all that it ever held.
- Damage that a check found isn't lost after a sync. Random disks, some full, lose some or all of their latest sectors, and a rescue has to match that of a twin with a later sync. The power is also cut in that sync and after it, with a bad checkpoint.
- However many chunks are lost, each file that was written whole after the first, and is still there, is offered once, with a name that it had. One that the surviving chunks show to be gone isn't.
- A power cut alone never looks like damage. It's cut at every write and flush of such a run, with each kind of loss, before a rescue, a mount and a check.
- The tuned code gives the same answers as the plain version in tests/plain/, and leaves the same bytes on the disk, through random calls and power cuts. The two differ only in that `append` reads the drive less, and so doesn't meet damage to a block that it has in memory.
- The scripts in test/ run five million files through a small disk, churn one that's completely full, check, rescue and clear full ones, and time the listing of a directory that has had a backlog.
- Every read checks its blocks' checksums, and fails with `damaged` if one is wrong. That doesn't catch a drive that loses a flushed write, since after a restart the older bytes can bring their own checksums.
