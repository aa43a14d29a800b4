# Tomb inscription code reader
`tomb` reads a mission's hieroglyph codes, rebuilds their stacked groups, and lays them out as labeled
boxes, in lines or columns and for either writing direction, with the damage shaded. It replaces the
flat reader in mission/inscriptions.py, which still stores the inscriptions, and it checks every sign
order against that reader.

## Running it
Building needs Python 3.11 or later and a C compiler. Keep out/tomb.foreign beside the program. It
holds a copy of mission/inscriptions.py, so build again after changing that.

    stet release -o out/tomb

Store an inscription, check the archive, and lay the inscription out:

    python3 mission/inscriptions.py put walls.json sky 'Q3*[X1:N1]'
    out/tomb check walls.json --signs examples/signs.csv
    out/tomb layout walls.json sky --signs examples/signs.csv

The last command prints each box, measured from the top left corner:

    inscription at 0,0 size 1.1x1.1
      line at 0,0 size 1.1x1.1
        stack at 0,0 size 1.1x1.1
          row at 0,0 size 1.1x0.6217
            Q3 intact at 0.0801,0.1008 size 0.35x0.42
            [X1] restored at 0.5951,0.1808 size 0.42x0.26
          [N1] restored at 0.05,0.7108 size 1x0.3

For a picture, in which the signs are numbered in reading order:

    out/tomb layout examples/tomb.json lintel --signs examples/signs.csv \
      --direction right-to-left --format svg > lintel.svg

With `--columns`, each line of the code becomes a column, 1.1 wide and read from the top down:

    out/tomb layout examples/tomb.json jamb --signs examples/signs.csv --columns

With `--plain`, the layout is one to draw on, with every box in its usual place on the wall:

    out/tomb layout examples/tomb.json jamb --signs examples/signs.csv --plain --format svg > jamb.svg

The plain picture is black on white, with no shading, no key, and no frames but those of the lines or
columns. The plain outline has no word for a condition. Neither shows damage, but both still show
what's lost. A restored sign keeps its brackets and dashes, and a ring its dashes. In the picture, a gap
is a dashed outline with the word "gap". In the outline, a restored end is `[ring-start]` or
`[ring-end]`.

`--signs` names a CSV file with the columns `sign`, `width` and `height`. A full-size sign is 1 high,
and a length is from 0.0001 to 100, with at most four decimal places. The example's are only rough.
With it, `check` also refuses each inscription that `layout` would, for the same reason, and in columns
if it's given `--columns` too. Without it, `check` looks at no proportions.

`check` counts each inscription's signs, and then its gaps and cartouches if it has any.

`put` exits with 1, and changes nothing, if the name is already stored with a different code. To
replace that code, add `--replace`, or from Python call `put(archive, name, code, replace=True)`. It
also refuses another Unicode spelling of a stored name, such as `Ḥr` with two characters for `Ḥ`, and
shows the stored one for you to copy.

A save writes a draft beside the archive, and then puts it in the archive's place. So it parts the
archive from its other hard links, which keep the old contents, and it keeps no extended attribute but
the access list.

`tomb` writes no file. It exits with 1 if an inscription is refused, 2 for a bad command line or input
file, and 3 if its output was lost.

## Sharing an archive
`put` needs the right to write both the archive and its folder. A save changes nobody's right to read or
write the archive, except the saver's and the former owner's, and gives nobody else more rights to the
draft. The archive keeps its mode and, on Linux, its access list or its lack of one. A new archive gets
what any new file in its folder would.

Whoever saves the archive becomes its owner, unless that's root. If the access list names the saver, as
after `setfacl -m u:NAME:rw`, the former owner gets an entry with the rights that they had as owner.
**Otherwise the former owner has only what the mode or the list gives them,** which may be nothing.

In these cases `put` gives the reason, exits with 1 and changes nothing:
- The saver is outside the archive's group, and passing it to another group would change someone's rights.
- The list's mask would cancel the former owner's entry.
- The folder is sticky, and the saver isn't root, the archive's owner or the folder's. So once the folder's
  owner has saved there, the archive's former owner no longer can.

Only Linux's own access lists are understood, and not those of macOS or NFSv4. A change of permissions
that's made in the middle of a save can be lost.

## The notation
The grouping marks are listed from the tightest to the loosest. White space around a mark is ignored.
Shading and boxes are described as they are without `--plain`.

| Code | Meaning |
|-|-|
| `A1`, `Aa15`, `N35a` | a sign number |
| `//`, `/` | a gap: a lost square or quarter, with no restoration. It's cross-hatched, with no box |
| `M17*(Y5:N35)` | a group inside another |
| `Q3*X1` | side by side |
| `X1:N1` | one above the other |
| `A1-B1` | the next block |
| `<N5-Y5:N35>`, `<-N5->` | a cartouche around one or more blocks |
| `A1!B1`, `A1-!B1` | the next line |
| `[#A1#]` | damaged, but surviving: hatched |
| `[A1]` | lost, and restored by an editor: cross-hatched, with a dashed box and a bracketed label |

Brackets follow the reading order, so they can cut across groups, as in `O29:[V30-Q3*X1]:N1`.
One `!` or `-!` may follow the last block, and adds no line.

A gap gets the share of a sign of 1 by 1, or 0.45 by 0.45, but needs no proportions and takes no
number. It stays a gap inside any bracket.

A cartouche is a whole block of its line, and holds no line end or other cartouche. Each end of its
ring takes 0.25, and the blocks between are 0.8 of their usual size. Brackets mark its `<` and `>` as
they do signs, so `[<N5]-L1>` has a restored start and an intact end. In the picture, the tie bar is at
the end that's read last, and the ring is dashed at a restored end and beside each block that has no
surviving sign.

Partly damaged signs and ligatures aren't read.

## What's proved
**Reading a code,** starting from the characters that were typed:
- A code is read if and only if it's correct: it's spelled in the notation (src/spelling.stet), its
  brackets pair up (src/damage.stet), and its marks make groups, with parentheses at most 100 deep
  and each cartouche a whole block of a line (src/grammar.stet).
- It's read as exactly its signs, gaps and ring ends, in order. Each sign and ring end is damaged or
  restored just as the brackets around it say, so one between a `[` and its `]` is always restored.
  A gap stays a gap.
- It gets the groups that its marks give, and each cartouche holds just the blocks typed inside it,
  between its two ends. Two codes that are read, and differ only in their brackets and white space,
  get the same groups.
- A correct code is read the same whether its lines end in `!` or `-!`, and with or without a last line
  end, as long as its brackets mark the same signs and ring ends. That the layouts are then equal is
  only tested.

**Laying it out,** for any proportions, in lines or columns, whenever the inscription isn't refused:
- The layout has the same groups, signs, gaps and ring ends, in the same order and condition.
- Each group holds its parts, in order: downward in a stack or a column, in the writing direction in a
  row or a line, and the way that its line or column runs in a cartouche. Lines follow one another
  downward, and columns in the writing direction.
- Each sign's box is inside its own share of the wall, and no two shares of signs, gaps or ring ends
  overlap. No gap's share is empty.
- No sign's box is empty or enlarged, and each has its supplied shape to within 0.0001.
- Every box of one direction mirrors the other's. If one direction is refused, so is the other, and
  for the same reason.

**Missing proportions:** a code that's been read is refused for those if and only if one of its signs
has none. The refusal holds all such signs, once each, in the order in which they first appear.

**Checking it:** `check --signs` passes an archive only if every inscription loaded from it is read and
can be laid out with the named proportions, in columns if `--columns` was given and otherwise in lines.
The test that it gives each inscription passes just those, and its answer holds for both directions.

**Showing it:** `layout` prints at most one layout. It's made from the named inscription, with the files
and the options that were given. Its boxes are worked out without regard to `--plain`.

These rules for drawing the boxes are proved too, but only as rules. That the printed outline and
picture follow them, and use the plain ones just with `--plain`, is only tested.
- Without `--plain`, a restored sign is cross-hatched and dashed, with its label in brackets, and no
  other sign gets any of that. A damaged sign is hatched, and an intact one is clear. A gap is
  cross-hatched, and a ring's end is shaded like a sign in the same condition.
- With `--plain`, a sign, a gap or a ring's end is dashed if and only if it's lost. A restored sign's
  label is in brackets, and so is a restored end's name in the outline. What's damaged looks intact.
- A ring is dashed at a restored end, and beside a block with no surviving sign. Elsewhere it's solid.
- A dashed box always has spaces between its dashes, however small it is.
- The room for the wall, the heading and the key is inside the picture, and no two of them overlap.
  A key that's left out takes no room.

None of the proofs rules out a crash, such as running out of memory.

## What's checked on every run
- The old Python reader gives the same signs in the same order. It's proved that nothing is laid out
  without that check, that `check` passes an archive only if every inscription loaded from it passed,
  and that a correct code is refused by that check only if the two differ.

## What's only tested
- The SVG. Tests read it back, and check that each sign matches the right entry in the key, that the
  hatching is defined, that just the restored signs are dashed and nothing solid covers their dashes,
  and that everything lands in the picture. The width of text is an estimate, and no test runs a
  viewer. Three small pictures, in src/golden/, have been looked at and are compared line by line.
- The ring's shape: that it's closed, has its tie bar at the end that's read last, shows its dashes,
  and crosses no sign's box. Also the key's entry for a gap.
- That the plain picture is black on white with no key, has the same boxes, labels and rings as the
  full one, shows no damage, and shows the dashes of what's lost even on top of a frame. Also that
  `--plain` changes no refusal, and nothing in the outline but the conditions.
- The outline, which tests also read back, and the report that `check` prints, including that its line
  for an inscription has the verdict and the reason that `layout` gives.
- How large each share and each sign is, including the measures of gaps, cartouches and columns, and
  that `layout` refuses a correct code only for a sign that has no proportions, or a sign or gap that
  would shrink to nothing. Tests draw proportions from 0.0001 to 100.
- Which mistake is reported for a wrong code, and where, and the wording of each refusal. The position
  is compared with a model's for every first mistake in up to eight signs and marks, without brackets.
- Reading the archive, the proportions and the command line, and the exit codes. It's proved only
  that a file of proportions with no sign in it is refused.
- All of the Python, including what `put` refuses, several people storing inscriptions at once, and a
  failure at each step of a save.
- Who may use the archive after a save, and its draft after each step, on thousands of drawn modes, lists
  and folders. Other people's rights come from a model of Linux's check, which is compared with the real
  one only for the user who runs the tests. The tests of owners, groups and lists run only for root.
