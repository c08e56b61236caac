# Reviews

## 2027-01-07, at 55d276b
I found no lost file, wrong link, reversed pair or wrong mode, and no wrong digest in a tree that nothing else was writing to. There are three lesser bugs.

**Tried,** on the built program, as root, and some also with no capabilities:
- Odd names (not UTF-8, newlines, 255 bytes), each one shared, linked to and fed back as a rule. A tree 1,500 deep, a file with 60,000 names, a chain of 20,000 pairs, and the earliest and latest times that tmpfs holds.
- Digests of closed, shared, immutable and another user's files, and of a 3 GiB file that was written, cut short or replaced as it was read.
- ACLs, capabilities, set-ID copies, sticky folders, devices, and a tree inside another.
- TREE spelled in many ways, lists with CR LF or a byte-order mark, closed and full output, the program piped into itself, three runs at once, Ctrl-C and nohup.
- 3,340 runs under strace, each with an error, a kill or SIGTERM at one system call, and then a second run.

Mounts weren't tried.

### Bugs, worst first
1. **A rule for each file takes minutes.**
   - Input: 100,000 files `usr/share/pkgN/data/fileM.txt`, 100 to a folder, and `--rules` with a line `file<TAB>444<TAB>PATH` for each, with no wildcard. A package's manifest of modes would give such a list.
   - Right: a few seconds, since each line names one path. The one line `file<TAB>444<TAB>**` makes the same changes in 2 s.
   - Seen: 283 s. 50,000 files took 86 s, and 20,000 took 12 s.
2. **A disk error can move a folder's time for good, and it isn't listed.**
   - Input: `mkdir t; touch t/a; ln -s ./a t/l; touch -d @1600000000 t`, then `strace -f -o /dev/null -e inject=utimensat:error=EIO:when=1 tmp/main t --cutoff 1700000000`.
   - Right: exit 1, with `.` listed as `failed` or `modified`. Rule 7 has everything that was altered listed, and README.md's Limits only let a kill or a power cut lose a folder's time.
   - Seen: exit 1 and an empty list of changes, though t now has the clock's time. The next run gives it 1700000000, later than it first was. One failed `newfstatat` or `openat2` just after a rename does the same to the folder that got the name.
3. **A TREE that's named by one of /proc's links is never finished.**
   - Input, as root: `mkdir t; touch t/a; tmp/main /dev/fd/7 --cutoff 5 7<t`. `/proc/self/cwd` does the same.
   - Right: exit 0, as for any other link to the folder, or else a refusal with 2.
   - Seen: exit 1, `failed .` and "access is denied", though the user may alter the folder. `/proc/self/cwd/t` works.

### For the owner to decide
README.md or NOTES.md allows each of these. I saw each one, and it could hurt a user.
- **`--digests` can leave a finished tree that later runs stop at.** Without privileges, `--dry-run --digests` moves the access time of another user's file. Real runs, which exited 0 before, then exit 1 at that file until its owner puts the time back. As root, a real `--digests` run does the same to an immutable or append-only file (`chattr +i` or `+a`), and exits 2, which says that nothing was altered.
- **`--dry-run --digests` alters files outside the tree,** though `--help` says "alter nothing". A shared file keeps the late access time at its outside name, and the next real run copies it. So does a real run that's refused after it has read another user's shared file.
- **A write after a file's digest was read can go unnoticed.** With `a` and a 3 GiB `z`, I changed `a` while `z` was being read. The run exited 0 with a's old digest, both when `a` was overwritten at the same size and when it needed no step and was replaced by a longer file. In the first case the run also clamped the new time, which hides the write. Limits forbids such writes, but NOTES.md's last line reads as if they were caught.
- **A line of `--pairs` whose source begins with `#` is a comment.** So `#a<TAB>b` is dropped with no warning, and both files get the same time.
- **A private file that no rule matches becomes 644, with no warning.** `file 600 *.key` keeps `c.key` private, and opens `sub/d.key`.
- **Two links keep the build's own path,** so equal builds differ. One is an absolute link to a missing name, which gets a warning. The other gets none: an absolute link into the tree, when the user can't search a folder above the tree.
- **Anything named like `2024-01` in a top-level `.normalize-tree-staging` is deleted.** If the folder holds another name too, the run stops and lists no removal.

## 2027-01-07, second review, at d850e92
The code is as it was at 55d276b. I found no lost file, wrong link or wrong digest. There are five more bugs, and the first reverses a declared pair.

**Tried,** on the built program, where the first review didn't look:
- Other users' folders that a rule leaves writable, the run's own umask, and shared files with each mix of owner, group, mode, ACL, attribute and default ACL (448 runs).
- Two trees that share files, normalized at once. A run inside another that's at work. Signals after the last step. fakeroot.
- Hard links and other users' files in folders that are ruled 1777, names such as `.git/hooks` and `.ssh`, and a TREE whose own path isn't UTF-8.
- Odd cutoffs and modes, rules from empty, closed and half-read input, a nonblocking output pipe, and a limit on file size.
- A tree 20,000 deep with 1,024 descriptors (69 s), and 150,000 pairs named through links, with digests (24 s).

Mounts still weren't tried. Below, `nt` is `tmp/main --cutoff 1700000000`. "Without privileges" is root under `setpriv --bounding-set=-all --inh-caps=-all`.

### Bugs, worst first
1. **A run that stops at another user's writable folder loses that folder's time, and can reverse a pair.** It takes no kill and no disk error.
   - Input: `mkdir -p t/lib; touch t/lib/a; ln -s ./a t/lib/l; chmod 775 t/lib; chown 1000 t/lib; touch -d @1600000000 t/lib; touch -d @1600000100 t/index`, and `folder<TAB>775<TAB>lib` in r. The user is in lib's group. Without privileges, run `nt t --rules r --pair lib index`. Then `chown 0 t/lib`, and run it again.
   - Right: the first run may stop, but lib keeps its time and stays earlier than index (rules 1 and 2). README.md says that once the cause is mended, "the next ends as if nothing had".
   - Seen: exit 1, with only `failed lib/l` listed. lib has the clock's time, so index now looks stale. The second run exits 0, gives lib 1700000000, and warns that index "is older than its source lib, and stays so". The link was rewritten, but neither run lists its old target. If the top is such a folder, it loses its time too, and the list of changes is empty (rule 7).
2. **Two `--digests` runs at once, on trees that share files, leave late access times and exit 0.**
   - Input: 200 files of 1 MiB in `one`, then `touch -d @1600000000 one/*; cp -al one two`, and `nt one --digests & nt two --digests`. That's README.md's comparison, run side by side.
   - Right: every file keeps 1600000000, as it does when one run follows the other (rules 1 and 4). Limits says that a run that finishes puts access times back. It also forbids other writers, but here each run writes only by its own reading.
   - Seen: in 9 tries of 10, from 1 to 91 files had the clock's access time, in both trees. Both runs exited 0, and neither listed or warned of those files.
3. **Ctrl-C or SIGTERM just after the last step loses the whole list of changes.**
   - Input: 200,000 late files on tmpfs. Send the signal 20 to 100 ms after the last file has its new time.
   - Right: the list, or the whole report. README.md says that Ctrl-C "lists what it had done", and a signal a little earlier does (rule 7).
   - Seen: the program dies of the signal with all 200,000 files altered, and nothing on standard output or error. No later run can list the old values. At 150 ms the report was cut short.
4. **A shared file in a team's folder can't be copied, so no run finishes.**
   - Input: a folder with a default ACL that names a group, as `setfacl -d -m g:77:rwx .` gives. In it, `mkdir t; echo x > o; chown 1000:42 o; ln o t/a`. Without privileges, and not in group 42, run `nt t`.
   - Right: exit 0, with a copy of the user's own. The file is readable, and NOTES.md has a copy keep its owner and group only "where this user may set them". Such a file is copied, with its ACL, if t has no default ACL.
   - Seen: exit 1 on every run, with "A file can't be replaced in one step…" and `"t/a": access is denied`. Even with no default ACL, a run stops at such a file if its mode is 444 or 555 and it has both an ACL and a `user.` attribute.
5. **One run under `umask 177` blocks all later ones.**
   - Input: `mkdir t; touch t/a; ln -s ./a t/l`. Without privileges, run `(umask 177; nt t)`, and then `nt t` with the usual umask. 111, 377 and 777 do the same, and so does a default ACL on t with no execute bits.
   - Right: exit 0, since the user owns everything. At the least, the second run finishes, as README.md says under exit code 1.
   - Seen: both exit 1 with "access is denied". The first leaves `.normalize-tree-staging` in the release, at mode 600, and doesn't list it. Later runs stop there until it's removed or opened by hand.

### For the owner to decide
I saw each of these, and it could hurt a user. No document mentions the first, or an empty list of rules.
- **Under fakeroot, the inventory isn't what gets packed.** `fakeroot sh -c 'chmod 4775 t/a; chmod 600 t/b; nt t; tar c t | tar tv'` prints 0755 and 0644 with no warning, and the archive has 4775 and 600. The inventory is true of the disk, but packages are often staged and packed in one fakeroot session.
- **A private file's copy can be opened to another group.** Without privileges, a shared key of group 42 that's ruled 640 ends 640 with the user's own group. The run exits 0 and lists `copied`. Its only warning names no file, and says that one has "fewer permissions or fewer attributes".
- **An empty list of rules is accepted.** So if `make-rules | nt t --rules -` fails to print them, keys become 644 and the run exits 0.
- **Different builds can still get the same inventory with `--digests`.** Mine differed in a device's numbers, a file's owner and a program's capabilities.
- **More links keep the build's own path, with no warning,** if they pass through the tree and end outside. One is `$PWD/t/sys/os-release`, where `sys` is a link to /usr/lib. Another is `$PWD/t/../other`.
- **A link through a "current" link gets pinned.** `Versions/Current/Foo` becomes `Versions/A/Foo`, and no longer follows Current.
- **Python's default .pyc goes stale, though it's paired,** with no warning. Limits says so, but README.md's own example of a pair rule is for .pyc files.
- **A TREE that's named through a link inside itself is refused,** as in `ln -s . t/latest; nt t/latest`. The message tells the user to edit package.stet. A dry run accepts that name.
