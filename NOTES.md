# Notes

## Open questions
- The spec speaks of power cuts, and not of a disk that decays. Damage is reported where it can be told from a power cut, but damage to the log after the last checkpoint looks just like a torn tail, and is discarded as one, along with all that follows it. Is that enough for audit files?

## Rules that must always hold
1. A file reads back as I last wrote it, however often its blocks have moved.
2. After a power cut at any write, everything that was acknowledged as synced is still there.
3. A torn tail is discarded for good. I get back my changes up to some point, each of them whole, and none after it.
4. No segment is reused while a live file or a possible recovery still needs it.
5. The disk never jams. A change that fits is accepted, and I can always remove a file, however full the disk is.
6. A change that's refused changes nothing.
