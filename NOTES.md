# Notes

## Open questions
- **What does a tied pair keep?** Whether a source and its cache were written in the same clock tick is luck, so keeping the tie would make two builds differ. A tie that has to move ends with the source earlier. A tie that needn't move stays.
- **What if a generated file is older than its source?** It stays older, with a warning, so that a stale cache never looks fresh. So rule 6 fails for two builds that wrote a pair in opposite orders, as `cp -r` may. The alternative is always to put the source first.
- **Which times count?** Both that Linux lets a program set: modified and accessed. So reading a normalized tree gives the next run access times to pull back. The change time (ctime) and the birth time can't be set.
- **Does reading count as altering?** Linux moves an access time on a read, and Stet can't open a file without that. So the old time is put back on a shared file after it's copied, which is the one write to a file that has names outside. Rules 1, 4 and 7 don't hold for the access times that README.md lists under Limits.
- **Is an absolute link such as /usr/lib/libx.so internal, if the tree has usr/lib/libx.so?** No. A link is internal if it leads into the tree here and now.
- **Should a link to a missing name in the tree be rewritten?** It isn't, since it reaches no entry. So `/build/1/tree/gone` keeps the build's path, with a warning, and two builds differ. The alternative is to respell as much of it as exists.
- **What about a link to a link outside that leads back in?** It stays, with no warning. If /work is a link to the tree, a link to /work/x is rewritten, but one to /work isn't. The alternative is to follow links outside to the first entry inside.
- **Should the next run rejoin hard links that a kill parted?** It doesn't, and its inventory then differs from a twin's. That would take a journal in the staging folder, which could also keep folders' times.
- **Should set-user-ID programs and private files keep their modes?** They don't: 4755 becomes 755 and 600 becomes 644, and both are listed.

## Rules that must always hold
1. No time ends up later than the cutoff, or later than it was.
2. Declared pairs stay in order.
3. Every rewritten link reaches the same entry as before.
4. Nothing outside the tree is altered. A file with hard links outside it gets its own copy first.
5. No file loses its name or its contents, even if the run is killed or the disk fills.
6. Two builds that differ only in late times, umask and link spellings get the same inventory.
7. Everything that was altered is listed, and a second run alters nothing.

## Other rules
- Owners, groups and extended attributes aren't normalized. A copy keeps the owner and group where this user may set them, and a regular file's attributes. Long runs of zeros in it become holes. A copied pipe takes any default ACL of the tree's top. A copy never has a set-user-ID or set-group-ID bit, even if the run stops before its mode is set and listed.
- Pipes and sockets get mode 644. A device keeps its mode.
- A link to a link still names that link. Links on the way to it, or before a final slash, are resolved away.
- An external link stays as it's written, and so does one that leads through /proc or a folder outside that this user can't search.
- A link stays with a warning if it gets stuck inside the tree, if its new spelling would pass 4,095 bytes, or if the system says that it names some other file than its spelling suggests. One that's stuck at Linux's limit of 40 links may work once those are rewritten, and the next run then rewrites it too.
- A symbolic link that has several hard links becomes a separate link at each name.
- A symbolic link that has a hard link outside is always copied, since the scan reads it. So is a shared list of pairs in the tree, if reading it moved its access time.
- A pair's path is followed through links, and may name a folder. Only modification times are kept in order. Two names of one file are no pair, and are ignored.
- A pair can take a time from before the cutoff further back, even before 1970.
- The cutoff is a whole second from 1970 to 9999.
- A run is refused if a pair names something that isn't in the tree, the pairs form a circle, a folder can't be read, something is mounted in the tree, its standard output or error is a file in the tree, or a socket or device that has to be altered has a hard link outside.
- A run stops partway at a file that this user may not alter, or a shared one that it can't read. It also stops at an attribute that it can't copy, such as a program's capabilities without privileges, or one whose name isn't UTF-8.
- The name .normalize-tree-staging at the top is reserved for copies that aren't in place yet. The next run removes what a killed one left there, and stops if it holds anything else.
