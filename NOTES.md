# Notes

## Rules that must always hold
1. Signs keep exactly their recorded reading order. None is lost, added or moved, and nothing is laid
   out unless the old Python reader finds the same signs in the same order.
2. A damage bracket marks exactly the signs and ring ends typed inside it, even if it cuts across
   groups or a cartouche, and it never changes a grouping. A gap stays a gap inside any bracket.
3. A cartouche holds exactly what was typed inside it.
4. Nothing lost is shown as surviving on the wall, whether it's a restored sign, a gap or a ring's end.
   That holds with `--plain` too.
5. No two shares of signs, gaps or ring ends overlap, so neither do two signs' boxes, and no shading
   covers another sign. A ring crosses no sign's box.
6. Neither columns nor the writing direction change any grouping, reading order or damage. Changing the
   direction mirrors the layout, in lines and in columns.
7. A code with `-!`, or with a last line end, gives exactly the layout of the same code with just a `!`
   between its lines and none at the end.
8. `--plain` changes only how a layout is shown. Every box has the same size and place on the wall as
   without it, and the same inscriptions are refused, for the same reason and with the same exit code.
9. `check --signs` passes an inscription exactly when `layout` lays it out with that file, if both
   are given `--columns` or neither is.
10. A stored code is never changed or lost, whatever fails, unless someone asked to replace that very
    name. Storing an inscription changes no other file.
11. A save changes nobody's right to read or write the archive, except the saver's and the former
    owner's. If the access list names the saver, the former owner may still read and write it as before.
12. Nobody who may not read an archive can get its contents from a save, at any moment. Someone who may
    not read or write it is never able to do so to its draft. The one exception is an owner who gave
    themselves less than others, as with mode 460 or 060. They may have more once a colleague has saved,
    since they could have changed the mode at any time.

## Other rules
- Sign numbers are case-sensitive, and a variant such as N35a needs its own proportions.
- The two kinds of bracket may overlap, and a sign inside both is restored.
- `[#]` is read as `[#` and then `]`. To start a restoration where damage ends, type `#][`.
- A bracket is refused if it's unpaired, has no sign, gap or ring end inside, or opens inside another
  of its kind.
- White space and brackets may stand between the two marks of a `-!`, and between a `<` or `>` and the
  `-` just inside it.
- A refusal counts characters in the code as it was typed. A `-!` that's out of place, even inside a
  cartouche, is reported at its `-`.
- An empty line, a code that starts with `-` or `!`, `--`, `!-` and a last `-` alone are refused. So is
  a space alone between two signs, which may be a forgotten `*` or `:`.
- Parentheses can't hold a `-` or a `!`.
- `///` is `//` and then `/`, so it's refused for having no mark between them.
- A cartouche that's never closed is reported where its `>` is missing, as a `(` is.
- If an inscription has several faults, the one that's reported is the first of these: a mistake in
  spelling, one in brackets, one in groups or cartouches, signs with no proportions, and the first sign
  or gap that would shrink to nothing.
- A sign has a margin of 0.05 all around, so a line is 1.1 high. A short line ends early.
- A part that's wider than 1.1 shrinks to that before it's stacked, and a part of a row or a line
  that's taller shrinks to that height. A stack or a row spreads out to fill the room it's given.
- Boxes are rounded to 0.0001. If a sign would shrink to less than that, its inscription is refused.
  A block's length in a cartouche is rounded up.
- The strips that a ring runs along, on each side of its blocks, are nobody's share and aren't shaded.
- `check --signs` prints no report if the file of proportions can't be used, even for an empty archive.
- A restored sign's dashes are painted on top of any frame or outline that touches them. In a
  plain picture so are a gap's, and the spaces between the dashes are painted white.
- With no key, a plain picture is only as wide as its wall or its heading needs.
- An archive is refused whole if it repeats a name, or has one that's empty or can't be printed.
  So is a file of proportions that lists a sign twice, or lists none.
- A name with a character that's too new for this Python is read, but `put` needs a Python that knows it.
- The Python module stores a code as it's typed, even a wrong one. Its `signs` command prints a flat
  list, with no brackets.
- Without `--replace`, `put` refuses a name whose stored code differs at all, even in white space. Of
  several people who store different codes under one new name at once, exactly one succeeds.
- `put` refuses a new name that's canonically equivalent to a stored one, even with `--replace`, and
  shows each stored spelling on a line of its own. Names are looked up exactly, so an archive that
  already has two spellings of a name has two inscriptions.
- The list names the saver only if it has an entry for that user. One for a group of theirs doesn't count.
- The former owner's new entry replaces any that they had. No other entry changes, not even the mask. So a
  save that would add one is refused if the mask doesn't allow reading and writing, as after `chmod g=`.
- The archive keeps its group, unless the saver is outside it. It then gets the group that a new file
  would, and the save is refused if that could change anyone's rights, even to execute it. So its group
  needs the same rights as everyone else, and no group in its list may have less. Or else the list has to
  name both groups, with at least the old one's own rights. Rights are counted after the mask.
- A `put` that's killed outright can leave a `.draft` file beside the archive, which can be deleted.
