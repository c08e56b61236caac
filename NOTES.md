# Notes

## Open questions
- **What does a tied pair keep?** Whether a source and its cache were written in the same clock tick is luck, so keeping the tie would make two builds differ. A tie that has to move ends with the source earlier. A tie that needn't move stays.
- **What if a generated file is older than its source?** It stays older, with a warning, so that a stale cache never looks fresh.
- **Which times count?** Both that Linux lets a program set: modified and accessed. So reading a normalized tree gives the next run access times to pull back. The change time (ctime) and the birth time can't be set.
- **Is an absolute link such as /usr/lib/libx.so internal, if the tree has usr/lib/libx.so?** No. A link is internal if it leads into the tree here and now.
- **Should set-user-ID programs and private files keep their modes?** They don't: 4755 becomes 755 and 600 becomes 644, and both are listed.

## Rules that must always hold
1. No time ends up later than the cutoff, or later than it was.
2. Declared pairs stay in order.
3. Every rewritten link reaches the same entry as before.
4. Nothing outside the tree is altered. A file with hard links outside it gets its own copy first.
5. No file loses its name or its contents, even if the run is killed or the disk fills.
6. Two builds that differ only in late times, umask and link spellings get the same inventory.
7. Everything that was altered is listed, and a second run alters nothing.
