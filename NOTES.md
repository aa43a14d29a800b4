# Notes

## Open questions
- Should a save be refused if the archive's owner has given themselves less than others, as with mode 460
  or 060? If the list doesn't name the saver, the former owner gets what the mode or the list gives them,
  which is then more than they had. For now that's allowed, as the one exception to rule 17, since an
  owner could have changed the mode at any time.

## Rules that must always hold
1. Signs keep exactly their recorded reading order. None is lost, added or moved.
2. Nothing is laid out unless the old Python reader finds the same signs in the same order.
3. A damage bracket marks exactly the signs and ring ends typed inside it, even if it cuts across
   groups or a cartouche, and it never changes a grouping. A gap stays a gap inside any bracket.
4. Nothing lost is shown as surviving on the wall, whether it's a restored sign, a gap or a ring's end.
   That holds with `--plain` too.
5. No two shares of signs, gaps or ring ends overlap, so neither do two signs' boxes, and no shading
   covers another sign. A ring crosses no sign's box.
6. Changing the writing direction mirrors the layout without changing any grouping, in lines and in
   columns.
7. Storing an inscription never loses one with another name, whatever fails, or changes another file.
8. A stored code is never changed or lost unless someone asked to replace that very name.
9. A code with `-!`, or with a last line end, gives exactly the layout of the same code with a plain
   `!` between its lines and none at the end.
10. `check --signs` passes an inscription exactly when `layout` lays it out with that file, if both
    are given `--columns` or neither is.
11. Columns change no grouping, reading order or damage.
12. A cartouche holds exactly what was typed inside it.
13. Every box has the same place on the wall, and the same size, with `--plain` as without it.
14. An inscription is refused with `--plain` just when it's refused without it, for the same reason and
    with the same exit code.
15. `--plain` changes no output that it isn't given for.
16. A save changes nobody's right to read or write the archive, except the saver's and the former owner's.
17. Nobody who may not read an archive can get its contents from a save, at any moment. Someone who may
    not read or write it is never able to do so to its draft.
18. When someone whom the access list names saves the archive, its former owner may still read and write
    it as before.

## Other rules
- Sign numbers are case-sensitive, and a variant such as N35a needs its own proportions.
- The two kinds of bracket may overlap, and a sign inside both is restored.
- `[#]` is read as `[#` and then `]`. To start a restoration where damage ends, type `#][`.
- A bracket is refused if it's unpaired, has no sign, gap or ring end inside, or opens inside another
  of its kind.
- White space and brackets may stand between the two marks of a `-!`. One that's out of place, even
  inside a cartouche, is reported at its `-`. A refusal counts characters in the code as it was typed.
- An empty line, a code that starts with `-` or `!`, `--`, `!-` and a last `-` alone are refused. So is
  a space alone between two signs, which may be a forgotten `*` or `:`.
- Parentheses can't hold a `-` or a `!`. They nest at most 100 deep, which protects the stack.
- `///` is `//` and then `/`, so it's refused for having no mark between them.
- White space and brackets may stand between a `<` or `>` and the `-` just inside it.
- A cartouche that's never closed is reported where its `>` is missing, as a `(` is. A mistake in
  spelling is reported before one in brackets, and that before one in groups or cartouches.
- A sign has a margin of 0.05 all around, so a line is 1.1 high. A short line ends early.
- A part that's wider than 1.1 shrinks to that before it's stacked, and a part of a row or a line
  that's taller shrinks to that height. A stack or a row spreads out to fill the room it's given.
- A sign is centered in its share of the wall, and never enlarged. Shading covers that whole share.
- Boxes are rounded to 0.0001. If a sign would shrink to less than that, its inscription is refused.
  A block's length in a cartouche is rounded up.
- The strips that a ring runs along, on each side of its blocks, are nobody's share and aren't shaded.
- A ring is dashed beside a block of nothing but gaps and restored signs, even if its ends are intact.
- A refusal names all of an inscription's missing signs, once each, in the order in which they first
  appear. A wrong code is reported before those, and those before the first sign or gap that would
  shrink to nothing.
- `check --signs` prints no report if the file of proportions can't be used, even for an empty archive.
- A restored sign's dashes are painted on top of any frame or outline that touches them. In a
  plain picture so are a gap's, and the spaces between the dashes are painted white.
- With no key, a plain picture is only as wide as its wall or its heading needs.
- An archive is refused whole if it repeats a name, or has one that's empty or can't be printed.
  So is a file of proportions that lists a sign twice, or lists none.
- A name with a character that's too new for this Python is read, but `put` needs a Python that knows it.
- The Python module stores a code as it's typed, even a wrong one. Its `signs` command prints a flat
  list, with no brackets.
- Without `--replace`, `put` refuses a name whose stored code differs at all, even in white space. Of
  several people who store different codes under one new name at once, exactly one succeeds.
- `put` refuses a new name that's canonically equivalent to a stored one, even with `--replace`, and
  shows each stored spelling on a line of its own. Names are looked up exactly, so an archive that
  already has two spellings of a name has two inscriptions.
- The list names the saver only if it has an entry for that user. One for a group of theirs doesn't count.
- The former owner's new entry replaces any that they had. No other entry changes, not even the mask. So a
  save that would add one is refused if the mask doesn't allow reading and writing, as after `chmod g=`.
- The archive keeps its group, unless the saver is outside it. It then gets the group that a new file
  would, and the save is refused if that could change anyone's rights, even to execute it. So its group
  needs the same rights as everyone else, and no group in its list may have less. Or else the list has to
  name both groups, with at least the old one's own rights. Rights are counted after the mask.
- A `put` that's killed outright can leave a `.draft` file beside the archive, which can be deleted.
