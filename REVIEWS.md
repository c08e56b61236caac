# Reviews

## 2027-01-07, at 55d276b
I found no lost file, wrong link, reversed pair or wrong mode, and no wrong digest in a tree that nothing else was writing to. There are three lesser bugs.

**Tried,** on the built program, as root, and some also with no capabilities:
- Odd names (not UTF-8, newlines, 255 bytes), each one shared, linked to and fed back as a rule. A tree 1,500 deep, a file with 60,000 names, a chain of 20,000 pairs, and the earliest and latest times that tmpfs holds.
- Digests of closed, shared, immutable and another user's files, and of a 3 GiB file that was written, cut short or replaced as it was read.
- ACLs, capabilities, set-ID copies, sticky folders, devices, and a tree inside another.
- TREE spelled in many ways, lists with CR LF or a byte-order mark, closed and full output, the program piped into itself, three runs at once, Ctrl-C and nohup.
- 3,340 runs under strace, each with an error, a kill or SIGTERM at one system call, and then a second run.

Mounts weren't tried.

### Bugs, worst first
1. **A rule for each file takes minutes.**
   - Input: 100,000 files `usr/share/pkgN/data/fileM.txt`, 100 to a folder, and `--rules` with a line `file<TAB>444<TAB>PATH` for each, with no wildcard. A package's manifest of modes would give such a list.
   - Right: a few seconds, since each line names one path. The one line `file<TAB>444<TAB>**` makes the same changes in 2 s.
   - Seen: 283 s. 50,000 files took 86 s, and 20,000 took 12 s.
2. **A disk error can move a folder's time for good, and it isn't listed.**
   - Input: `mkdir t; touch t/a; ln -s ./a t/l; touch -d @1600000000 t`, then `strace -f -o /dev/null -e inject=utimensat:error=EIO:when=1 tmp/main t --cutoff 1700000000`.
   - Right: exit 1, with `.` listed as `failed` or `modified`. Rule 7 has everything that was altered listed, and README.md's Limits only let a kill or a power cut lose a folder's time.
   - Seen: exit 1 and an empty list of changes, though t now has the clock's time. The next run gives it 1700000000, later than it first was. One failed `newfstatat` or `openat2` just after a rename does the same to the folder that got the name.
3. **A TREE that's named by one of /proc's links is never finished.**
   - Input, as root: `mkdir t; touch t/a; tmp/main /dev/fd/7 --cutoff 5 7<t`. `/proc/self/cwd` does the same.
   - Right: exit 0, as for any other link to the folder, or else a refusal with 2.
   - Seen: exit 1, `failed .` and "access is denied", though the user may alter the folder. `/proc/self/cwd/t` works.

### For the owner to decide
README.md or NOTES.md allows each of these. I saw each one, and it could hurt a user.
- **`--digests` can leave a finished tree that later runs stop at.** Without privileges, `--dry-run --digests` moves the access time of another user's file. Real runs, which exited 0 before, then exit 1 at that file until its owner puts the time back. As root, a real `--digests` run does the same to an immutable or append-only file (`chattr +i` or `+a`), and exits 2, which says that nothing was altered.
- **`--dry-run --digests` alters files outside the tree,** though `--help` says "alter nothing". A shared file keeps the late access time at its outside name, and the next real run copies it. So does a real run that's refused after it has read another user's shared file.
- **A write after a file's digest was read can go unnoticed.** With `a` and a 3 GiB `z`, I changed `a` while `z` was being read. The run exited 0 with a's old digest, both when `a` was overwritten at the same size and when it needed no step and was replaced by a longer file. In the first case the run also clamped the new time, which hides the write. Limits forbids such writes, but NOTES.md's last line reads as if they were caught.
- **A line of `--pairs` whose source begins with `#` is a comment.** So `#a<TAB>b` is dropped with no warning, and both files get the same time.
- **A private file that no rule matches becomes 644, with no warning.** `file 600 *.key` keeps `c.key` private, and opens `sub/d.key`.
- **Two links keep the build's own path,** so equal builds differ. One is an absolute link to a missing name, which gets a warning. The other gets none: an absolute link into the tree, when the user can't search a folder above the tree.
- **Anything named like `2024-01` in a top-level `.normalize-tree-staging` is deleted.** If the folder holds another name too, the run stops and lists no removal.
