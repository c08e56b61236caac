# Notes

## Rules that must always hold
1. No time ends up later than the cutoff, or later than it was. Short of a kill or a failing disk, even a run that stops leaves no modification time later than it was.
2. Declared pairs stay in order, whether they're named singly or by a rule.
3. Every rewritten link reaches the same entry as before.
4. Nothing outside the tree is altered, whatever the rules say. A file with hard links outside it gets its own copy first, and the one write to the original puts its access time back.
5. No file loses its name or its contents, even if the run is killed or the disk fills.
6. Two builds that differ only in late times, umask and link spellings get the same inventory.
7. Everything that was altered is listed, and a second run with the same rules alters nothing. Short of a kill or a failing disk, even a run that stops lists each link that it rewrote. After one SIGTERM or Ctrl-C, a run prints its whole report and exits with 0, or its whole list of changes and exits with 1.
8. Every path ends with exactly its ruled mode, or else the standard one. At no moment, even in a killed run, does it have a permission or special bit that it neither had nor is to have, apart from write permission that's lent to a folder's owner. A copy only gets a set-user-ID or set-group-ID bit if it has the original's owner and group.
9. Each digest is that of the whole contents of the file at that path, and its field is all that `--digests` adds to the inventory. Taking digests leaves no late access time after a run that exits with 0, except outside, on another user's file that's copied.

The owner has accepted these exceptions. Rules 1, 4 and 7 don't hold for the access times that README.md lists under Limits. Rule 6 doesn't hold for hard links that a kill parted, which the next run doesn't rejoin, or for the stale pairs and the links that stay, below.

## Other rules
### Times and pairs
- The times that count are the two that Linux lets a program set: modified and accessed. So reading a normalized tree gives the next run access times to pull back.
- The cutoff is a whole second from 1970 to 9999.
- A pair's path is followed through links, and may name a folder. Two names of one file are no pair, and are ignored.
- Only a pair's modification times are kept in order. That can take a time from before the cutoff further back, even before 1970. A tie that has to move ends with the source earlier, and one that needn't move stays.
- A generated file that's older than its source stays older, with a warning. So two builds that wrote a pair in opposite orders differ.

### Modes
- Pipes and sockets get mode 644. A device keeps its mode.
- Write permission is only lent to the folders that get a new link or copy, and to the top. A folder that's ruled sticky and writable by all, such as 1777, is kept from others' writes while a hard-linked file in it is altered. Both get their ruled modes at the end. A run that stops before then lists the mode that such a folder now has, if that isn't the one it had.

### Symbolic links
- A link is internal if it leads into the tree here and now. So /usr/lib/libx.so isn't, even if the tree has usr/lib/libx.so.
- A link to a link still names that link. Links on the way to it, or before a final slash, are resolved away.
- A link stays with no warning if it's external, if it leads through /proc or a folder outside that this user can't search, or if it names a link outside that leads back in. If /work is a link to the tree, a link to /work/x is rewritten, but one to /work isn't.
- A link stays with a warning if it gets stuck inside the tree, as at a missing name, even if it spells the build's own path. So does one whose new spelling would pass 4,095 bytes, or that the system says names some other file than its spelling suggests. One that's stuck at Linux's limit of 40 links may work once those are rewritten, and the next run then rewrites it too.
- A link that has several hard links becomes a separate link at each name.

### Copies
- Reading alone gets three kinds of shared file copied: any symbolic link, since the scan reads it; a list of pairs or rules, if reading it moved its access time; and another user's file, if a run without privileges takes its digest.
- Owners, groups and extended attributes aren't normalized. A copy keeps the owner and group where this user may set them, and a regular file's attributes. Long runs of zeros in it become holes. A copied pipe takes any default ACL of the tree's top.
- Until its mode is set, a copy has only those special bits that the original had and its rule keeps, so a run that stops may have dropped the others without listing that.
- The name .normalize-tree-staging at the top is reserved for copies that aren't in place yet. The next run removes what a killed one left there, and stops if it holds anything else.

### Lists of pairs and rules
- A pattern's `**` is two plain stars unless it's a whole name. A pattern isn't tidied, so `./bin`, `/bin` and `bin/` match nothing. A star never takes part of a character. A backslash that begins no escape is malformed, as is `\x2f`.
- A pair rule's wildcards may come in another order in its second pattern. Its paths aren't followed through links, and if it finds only two names of one file, it finds no pair.
- Of several bad lines, the first malformed one is reported, or else the first that finds nothing.
- A list that names standard input's own pipe or file, as /dev/stdin does, counts as reading standard input.

### Digests
- Digests are read before anything is altered. A file that's closed to its owner is read at the end instead, if its new mode opens it, this user may set that, and it has no hard link outside. Any other file that can't be read gets the run refused, and so does that one in a dry run. Read permission is never lent.
- Where another user's file gets `--digests` refused, that comes before the file is read. On a read-only disk it isn't refused.
- A file has no digest if it was replaced or resized between the scan and its reading, or is written while it's read.

### Refusals and stops
- A run is refused if a pair names something that isn't in the tree, the pairs form a circle, a folder can't be read, its standard output or error is a file in the tree, or a socket or device that has to be altered has a hard link outside.
- A run stops partway at a file that this user may not alter, or a shared one that it can't read. It also stops at an attribute that it can't copy, such as a program's capabilities without privileges, or one whose name isn't UTF-8.
- A run stops before it adds or replaces a name in a folder whose time it may not set, even if it may write there. Any copy or new link adds a name to the top.
- A run stops if the system won't keep a ruled mode, as when a user without privileges asks for set-group-ID on a file of a group that they aren't in. If a file or folder of such a group has that bit and is to keep it, the run stops before it sets any mode there, even to lend write permission.
- On a disk that can't be synced whole, a file that this user can't read isn't synced. If it's in a pair, the run stops before it moves a paired file.
- Without /proc, root is taken to have privileges, and other users none.

### Waits and signals
- Runs take turns to read a file, by an fcntl lock on its byte 2^62 - 1. A run waits for that as long as it takes, and so does a signal. It doesn't wait for another program's flock, or its lock on the whole file.
- Dry runs on one tree don't wait for each other, unless one has `--digests`.
- A signal that stops a run before anything is altered, or a dry run, gives an empty list of changes and 1. It ends a wait for input or for the tree's lock, but lets the scan and the planning finish.
- SIGHUP is treated like SIGTERM, except that a run which it stops ends by that signal once the list is printed. A second SIGTERM or SIGHUP changes nothing.
