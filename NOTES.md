# Notes

## Open questions
- **Which notation does the mission type?** SPEC.md gives none. The grouping marks here are those of
  the Manuel de Codage (`-`, `:`, `*`, `( )` and `!`). The brackets are our choice: `[ ]` for signs that
  are lost and restored by an editor, and `[# #]` for signs that are damaged but survive.
- **Are columns needed?** "Either writing direction" is taken to mean lines that run left to right or
  right to left, since those are the two that mirror each other.
- **Are there gaps with no restoration, partly damaged signs, cartouches or ligatures?** SPEC.md names
  none, so they have no notation, and a code that has one is refused.

## Rules that must always hold
1. Signs keep exactly their recorded reading order. None is lost, added or moved.
2. Nothing is laid out unless the old Python reader finds the same signs in the same order.
3. A damage bracket marks exactly the signs typed inside it, even if it cuts across groups, and it
   never changes a grouping.
4. A sign restored by an editor is never shown as surviving on the wall.
5. The boxes of two signs never overlap, and a damaged sign's shading never covers another sign.
6. Changing the writing direction mirrors the layout without changing any grouping.
