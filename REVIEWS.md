# Reviews

## 2027-01-09, at 45f03a6
Two bugs, both in how `put` treats access lists on Linux. None was found in `tomb`.

### Bugs
The lists below are written as `getfacl` shows them. They were set and read through the files' extended
attributes, and `put` was run without root's privileges, as in test/python_module.py, unless root is
named.

**1. A save can give the archive to someone who had no right to it, and take it from its group.**
- Input: `w.json` holds `{"a":"A1"}`, with mode 660 and no access list. Its folder has the default list
  `user::rwx, user:4321:rw-, group::r-x, mask::rwx, other::---`. That happens if the folder is shared
  after the archive was made, or if the archive's own list was removed to shut user 4321 out. Its owner
  runs `python3 mission/inscriptions.py put w.json b B1`.
- Right answer: the code is stored, and the same people may read and write the archive as before.
  NOTES.md says that it "keeps its mode, its group and, on Linux, its access list".
- Seen: exit 0 and no warning. The mode is still 660, but the archive now has the list
  `user::rw-, user:4321:rw-, group::r-x, mask::rw-, other::---`. So user 4321 may read and change it,
  and its group may no longer write it. It's the same when root saves: the user in the folder's list was
  denied the archive before the save, and could open it for writing afterward.

**2. Someone whom the access list lets write the archive is refused, for a reason that isn't true.**
- Input: `w.json` has mode 644, and belongs to another user and to a group that you aren't in. Its
  owner lets you write it, as `setfacl -m u:YOU:rw w.json` does, which gives
  `user::rw-, user:YOU:rw-, group::r--, mask::rw-, other::r--`. You may write its folder too, and you
  run `python3 mission/inscriptions.py put w.json b B1`.
- Right answer: the code is stored. You meet each condition in NOTES.md: you may write the archive and
  its folder, and its group has the same rights as everyone else, which is to read. The same save goes
  through at mode 666 with no list.
- Seen: exit 1, nothing stored, and `its group would lose its rights, since a new copy can't be given
  to it`. The group would lose none.

### For the owner to decide
- **Should a save be able to lock the archive's owner out?** NOTES.md says that the owner becomes
  whoever saved it. Take a private archive that its owner shares with one colleague in the same group,
  as `user::rw-, user:COLLEAGUE:rw-, group::---, mask::rw-, other::---`. After the colleague's `put`,
  the list is the same but the colleague owns the file, so nothing lets the first owner even read it.
  There's no warning. Curing bug 2 would open this to colleagues outside the group.
- **Should `put` refuse an archive that has a second hard link?** It silently parts the two. After
  `ln one.json two.json`, I stored `B1` as `b` in two.json, and then `C1` as `b` in one.json, without
  `--replace`. Both succeeded, and each file has its own `b`. Symbolic links work.
- **Should one unprintable name shut the whole archive?** NOTES.md says that it does. A no-break space
  counts, and is easily pasted into the file by hand. With `{"good":"A1","TT\u00a0100":"A1"}`, `check`,
  `put` and `layout` of `good` are all refused. The message shows the name, and nothing is lost.

### What was tried, and held
- 400 random walls with gaps, cartouches, `-!` and crossing brackets, against a separate model in exact
  fractions: lines and columns, both directions, with and without `--plain`. Groups, order and
  conditions were the same, and each measure was within 0.0008. In the SVG, each sign's box, label,
  dashes and shading matched the outline. No viewer was at hand, so no picture was looked at.
- 200,000 codes of random marks, and parentheses 100, 101 and a million deep: no crash.
- 200,000 inscriptions are checked in 2 s, and 200,000 missing signs are named in full. A million signs
  take 7 s and 3 GB as a picture.
- 25 odd files of proportions, such as with a byte order mark, decimal commas, and extra or repeated
  columns. Archives that are empty, cut short, deeply nested, in UTF-16 or piped in. Names with markup
  or a leading `-`. A full or closed output. Each was read correctly, or failed with a reason.
- 60 `put`s at once, some through a symbolic link: none was lost, and one of 20 rivals for a name won.
  A `put` that was killed while saving left the archive whole, and only a `.draft` file beside it.
