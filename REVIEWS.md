# Reviews
Bugs 1 to 3 below have since been fixed, and the owner has answered each question that's put to them.

## 2027-01-09, at 45f03a6
Two bugs, both in how `put` treats access lists on Linux. None was found in `tomb`.

### Bugs
The lists below are written as `getfacl` shows them. They were set and read through the files' extended
attributes, and `put` was run without root's privileges, as in test/python_module.py, unless root is
named.

**1. A save can give the archive to someone who had no right to it, and take it from its group.**
- Input: `w.json` holds `{"a":"A1"}`, with mode 660 and no access list. Its folder has the default list
  `user::rwx, user:4321:rw-, group::r-x, mask::rwx, other::---`. That happens if the folder is shared
  after the archive was made, or if the archive's own list was removed to shut user 4321 out. Its owner
  runs `python3 mission/inscriptions.py put w.json b B1`.
- Right answer: the code is stored, and the same people may read and write the archive as before.
  NOTES.md says that it "keeps its mode, its group and, on Linux, its access list".
- Seen: exit 0 and no warning. The mode is still 660, but the archive now has the list
  `user::rw-, user:4321:rw-, group::r-x, mask::rw-, other::---`. So user 4321 may read and change it,
  and its group may no longer write it. It's the same when root saves: the user in the folder's list was
  denied the archive before the save, and could open it for writing afterward.

**2. Someone whom the access list lets write the archive is refused, for a reason that isn't true.**
- Input: `w.json` has mode 644, and belongs to another user and to a group that you aren't in. Its
  owner lets you write it, as `setfacl -m u:YOU:rw w.json` does, which gives
  `user::rw-, user:YOU:rw-, group::r--, mask::rw-, other::r--`. You may write its folder too, and you
  run `python3 mission/inscriptions.py put w.json b B1`.
- Right answer: the code is stored. You meet each condition in NOTES.md: you may write the archive and
  its folder, and its group has the same rights as everyone else, which is to read. The same save goes
  through at mode 666 with no list.
- Seen: exit 1, nothing stored, and `its group would lose its rights, since a new copy can't be given
  to it`. The group would lose none.

### For the owner to decide
- **Should a save be able to lock the archive's owner out?** NOTES.md says that the owner becomes
  whoever saved it. Take a private archive that its owner shares with one colleague in the same group,
  as `user::rw-, user:COLLEAGUE:rw-, group::---, mask::rw-, other::---`. After the colleague's `put`,
  the list is the same but the colleague owns the file, so nothing lets the first owner even read it.
  There's no warning. Curing bug 2 would open this to colleagues outside the group.
- **Should `put` refuse an archive that has a second hard link?** It silently parts the two. After
  `ln one.json two.json`, I stored `B1` as `b` in two.json, and then `C1` as `b` in one.json, without
  `--replace`. Both succeeded, and each file has its own `b`. Symbolic links work.
- **Should one unprintable name shut the whole archive?** NOTES.md says that it does. A no-break space
  counts, and is easily pasted into the file by hand. With `{"good":"A1","TT\u00a0100":"A1"}`, `check`,
  `put` and `layout` of `good` are all refused. The message shows the name, and nothing is lost.

### What was tried, and held
- 400 random walls with gaps, cartouches, `-!` and crossing brackets, against a separate model in exact
  fractions: lines and columns, both directions, with and without `--plain`. Groups, order and
  conditions were the same, and each measure was within 0.0008. In the SVG, each sign's box, label,
  dashes and shading matched the outline. No viewer was at hand, so no picture was looked at.
- 200,000 codes of random marks, and parentheses 100, 101 and a million deep: no crash.
- 200,000 inscriptions are checked in 2 s, and 200,000 missing signs are named in full. A million signs
  take 7 s and 3 GB as a picture.
- 25 odd files of proportions, such as with a byte order mark, decimal commas, and extra or repeated
  columns. Archives that are empty, cut short, deeply nested, in UTF-16 or piped in. Names with markup
  or a leading `-`. A full or closed output. Each was read correctly, or failed with a reason.
- 60 `put`s at once, some through a symbolic link: none was lost, and one of 20 rivals for a name won.
  A `put` that was killed while saving left the archive whole, and only a `.draft` file beside it.

## 2027-01-09, second review, at 9945836
One new bug, in `put`. None was found in `tomb`. The two bugs above are still open.

### Bug
**3. While a private archive is saved, anyone who can list its folder can get a copy of it.**
- Input: `w.json` has mode 600, in a folder of mode 755, and its owner's umask is the usual 022. The
  owner runs `python3 mission/inscriptions.py put w.json b B1`. Another process watches the folder with
  inotify, polling without sleeping. It opens each `.draft` file as soon as it appears, and reads from
  that descriptor once `put` has ended.
- Right answer: someone who may not read the archive can't open a file that gets its contents, at any
  moment of a save. Its owner has made it private, and NOTES.md says that a save keeps its mode.
- Seen: in 172 of 200 saves, the draft had mode 644 when the watcher opened it, and the watcher then read
  the whole archive from it. Each `put` exited with 0, and the archive ended with mode 600, so nothing
  shows that it happened. A watcher that slept between events won 1 save in 300.
- It takes someone on the same machine who sets out to do it. My watcher ran as the same user, since I
  can't be another here, so I counted only the opens after which `fstat` still showed that anyone could
  read the draft.

### For the owner to decide
- **Should colleagues be able to save in a sticky folder?** That's a common way to share one. With a
  folder of mode 3775 and an archive of mode 664, both another user's and in my group, `put` exits with 1
  and `[Errno 1] Operation not permitted: '….draft' -> '…/w.json'`. I may write both, which is all that
  NOTES.md asks, and the save works at mode 2775. Nothing is lost, but the message doesn't say why.
- **Should a save keep the archive's other extended attributes?** A file manager's tag, `user.xdg.tags`,
  was gone after a `put`, with no warning. NOTES.md promises only the mode, the group and the access list.

### What was tried, and held
- Pictures in a real renderer: librsvg, called from Python through ctypes. I looked at the three in
  src/golden/, including plain.svg, which is right. I also looked at the lintel and the jamb, touching
  gaps, partly restored rings, crowded stacks, Arabic names, and the far corner of a wall of 2,400 signs.
  Dashes, hatching, labels and tie bars were as README.md says. 830 random pictures rendered with no
  error, and the plain ones had no colored pixel. No browser was at hand.
- librsvg loses the heading if a name has a character that's in none of its fonts, such as `𓂀` here. It
  does the same to a hand-written SVG at that scale, so I count it as the viewer's fault.
- The ticket's "exactly as it is today", against a build of 1e4f6ad: 300 random walls, half of them with
  proportions from 0.0001 to 100, in lines and columns and in both formats. Output, errors and exit codes
  were the same, byte for byte. `check --signs` and `--plain` refused just what `layout` did, in the same
  words. The 22 given cases pass in the release build.
- 800 runs of `check` during 7,000 saves: each saw a whole archive. A save past a file size limit, and
  saves to a device, a loop of links, an empty file and a CSV file, failed with a reason.
- The release build when moved, reached through a link or the PATH, or run with an empty or misleading
  Python environment. It writes no file, and leaves a shell loop's input alone. If its Python process is
  killed, it prints no report and exits with 101.
- 200,000 parts in one row, stack or cartouche, the same row 100 parentheses deep, and a million
  proportions: about a second at most. A 300 MB archive is checked in 6 s.
- 26 more files of proportions, mostly with odd numbers such as `5e-1`, `1/2` and `"0,050"`, and repeated
  or misplaced options. None was misread.
