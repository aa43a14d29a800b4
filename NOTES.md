# Notes

## Open questions
- **Which notation does the mission type?** SPEC.md gives none. The grouping marks here are those of
  the Manuel de Codage (`-`, `:`, `*`, `( )` and `!`). The brackets are our choice: `[ ]` for signs that
  are lost and restored by an editor, and `[# #]` for signs that are damaged but survive.
- **Are columns needed?** "Either writing direction" is taken to mean lines that run left to right or
  right to left, since those are the two that mirror each other.
- **Are there gaps with no restoration, partly damaged signs, cartouches or ligatures?** SPEC.md names
  none, so they have no notation, and a code that has one is refused.
- **Do the mission's lines end in `-!`, or its blocks in a space?** The Manuel de Codage allows both,
  but `Q3-X1-!N1`, `Q3 X1` and a `!` at the very end are refused. They could be read as marks.
- **Should `put` ask before it replaces a code?** Today a name that's typed twice silently loses the
  earlier code, and even a wrong code replaces a good one. It could need `--replace` for that.
- **Are two names that look the same one name?** `Ḥr` can be typed with one character for `Ḥ` or with
  two, and today those are different inscriptions. Names could be normalized instead.
- **Should `check` take `--signs`?** It doesn't look at proportions, so `layout` can refuse an
  inscription that `check` passes.
- **Should the old reader's `signs` command mark restorations?** It prints `[X1]` as a bare `X1`. That's
  taken to be the flat list that SPEC.md asks for, and not a view of the wall.
- **Does a tiny sign need a readable label?** In a picture, a sign's label, line and dashes shrink with
  its box, though its shading can still be seen. The label could be moved to a list under the wall.

## Rules that must always hold
1. Signs keep exactly their recorded reading order. None is lost, added or moved.
2. Nothing is laid out unless the old Python reader finds the same signs in the same order.
3. A damage bracket marks exactly the signs typed inside it, even if it cuts across groups, and it
   never changes a grouping.
4. A sign restored by an editor is never shown as surviving on the wall.
5. The boxes of two signs never overlap, and a damaged sign's shading never covers another sign.
6. Changing the writing direction mirrors the layout without changing any grouping.
7. Storing an inscription never loses one with another name, whatever fails, or changes another file.

## Other rules
- Sign numbers are case-sensitive, and a variant such as N35a needs its own proportions.
- The two kinds of bracket may overlap, and a sign inside both is restored.
- `[#]` is read as `[#` and then `]`. To start a restoration where damage ends, type `#][`.
- A bracket is refused if it's unpaired, has no sign inside, or opens inside another of its kind.
- Parentheses can't hold a `-` or a `!`. They nest at most 100 deep, which protects the stack.
- A sign has a margin of 0.05 all around, so a line is 1.1 high. A short line ends early.
- A part that's wider than 1.1 shrinks to that before it's stacked, and a part of a row or a line
  that's taller shrinks to that height. A stack or a row spreads out to fill the room it's given.
- A sign is centered in its share of the wall, and never enlarged. Shading covers that whole share.
- Boxes are rounded to 0.0001. If a sign would shrink to less than that, its inscription is refused.
- A restored sign's dashes are painted on top of any frame or outline that touches them.
- An archive is refused whole if it repeats a name, or has one that's empty or can't be printed.
  So is a file of proportions that lists a sign twice, or lists none.
- A name with a character that's too new for this Python is read, but `put` needs a Python that knows it.
- The Python module stores a code as it's typed, even a wrong one, and `put` replaces any code that
  has the same name.
- `put` needs the right to write both the archive and its folder. The archive keeps its mode, its group
  and, on Linux, its access list. Its owner becomes whoever saved it, unless that's root.
- Someone outside the archive's group can save it only if that group has the same rights as everyone
  else. It then passes to another group.
- A `put` that's killed outright can leave a `.draft` file beside the archive, which can be deleted.
