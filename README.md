# Tomb inscription code reader
`tomb` is for an excavation mission that records its inscriptions as typed codes, such as `Q3*[X1:N1]`.
A code gives each hieroglyph's sign number, how the signs are grouped, and which of them are damaged or
lost. `tomb` rebuilds the groups and lays them out as labeled boxes, in lines or columns and for either
writing direction, with the damage shaded. It draws a box for each sign, and not the hieroglyph itself.

It replaces the mission's older reader, mission/inscriptions.py, which sees only a flat list of signs.
That Python module still stores the inscriptions, and `tomb` checks every sign order against it.

## A first layout
You need Stet, Python 3.11 or later and a C compiler. From the top of this project, build the program:

    stet release -o out/tomb

Keep out/tomb.foreign beside the program. It holds a copy of mission/inscriptions.py, so build again
after changing that.

Inscriptions are kept by name in a JSON file, called an archive. These commands store one in a new
archive, check the archive, and lay the inscription out with the sign proportions in examples/signs.csv:

    python3 mission/inscriptions.py put walls.json sky 'Q3*[X1:N1]'
    out/tomb check walls.json --signs examples/signs.csv
    out/tomb layout walls.json sky --signs examples/signs.csv

The code says that Q3 is beside X1, that both are above N1, and that an editor restored the last two.
So `check` prints `sky: ok: 3 signs, 0 damaged, 2 restored`, and `layout` prints this outline:

    inscription at 0,0 size 1.1x1.1
      line at 0,0 size 1.1x1.1
        stack at 0,0 size 1.1x1.1
          row at 0,0 size 1.1x0.6217
            Q3 intact at 0.0801,0.1008 size 0.35x0.42
            [X1] restored at 0.5951,0.1808 size 0.42x0.26
          [N1] restored at 0.05,0.7108 size 1x0.3

Each group is followed by its parts, in reading order. Positions are measured from the top left corner,
and a full-size sign is 1 high.

## The notation
An inscription is made of lines, and a line is a series of **blocks** that are read one after another.
A block may be one sign, or a small group in which signs stand side by side in a **row**, or one above
the other in a **stack**. A block may also be a **cartouche**, in which an oval **ring** encloses the
blocks of a royal name. A **gap** is a stretch of wall that's lost, and that no editor has restored.

The grouping marks are listed from the tightest to the loosest. White space around a mark is ignored.

| Code | Meaning |
|-|-|
| `A1`, `Aa15`, `N35a` | a sign number |
| `//`, `/` | a gap the size of a whole square, or of a quarter |
| `M17*(Y5:N35)` | a group inside another |
| `Q3*X1` | a row |
| `X1:N1` | a stack |
| `A1-B1` | the next block |
| `<N5-Y5:N35>`, `<-N5->` | a cartouche around one or more blocks |
| `A1!B1`, `A1-!B1` | the next line |
| `[#A1#]` | a sign that's damaged, but survives |
| `[A1]` | a sign that's lost, and restored by an editor |

Brackets follow the reading order, so they can cut across groups, as in `O29:[V30-Q3*X1]:N1`. They give
each sign its **condition**, which is intact, damaged or restored. A gap stays a gap inside any bracket.

A cartouche is a whole block of its line, and holds no line end or other cartouche. Its `<` and `>` are
the two ends of its ring. Brackets mark them as they do signs, so `[<N5]-L1>` has a restored start and
an intact end.

One `!` or `-!` may follow the last block, and adds no line. Partly damaged signs and ligatures aren't
read.

## Layouts and pictures
A layout gives each sign, gap and ring end a rectangle of the wall, which is called its **share**. A
sign's **box** is the sign itself, centered in its share. A gap gets the share that a sign of 1 by 1, or
0.45 by 0.45, would get. Each end of a ring is 0.25 long, and the blocks between are 0.8 of their usual
size.

`--signs` names a CSV file of proportions, with the columns `sign`, `width` and `height`. Every sign in
the inscription needs a row there, but a gap doesn't. A length is from 0.0001 to 100, with at most four
decimal places. The proportions in examples/signs.csv are only rough.

`--format svg` prints a picture in place of the outline, and `--direction` sets the writing direction:

    out/tomb layout examples/tomb.json lintel --signs examples/signs.csv \
      --direction right-to-left --format svg > lintel.svg

The picture numbers the signs in reading order, and has a key to its shading, which covers a whole
share. A damaged sign is hatched. A restored sign is cross-hatched, with a dashed box and a label in
brackets. A gap is cross-hatched too, but has no box and takes no number. A ring has a tie bar across
the end that's read last, and is dashed at a restored end and beside each block that has no surviving
sign.

With `--columns`, each line of the code becomes a column, 1.1 wide and read from the top down:

    out/tomb layout examples/tomb.json jamb --signs examples/signs.csv --columns

With `--plain`, the layout is one to draw on, with every box in its usual place on the wall:

    out/tomb layout examples/tomb.json jamb --signs examples/signs.csv --plain --format svg > jamb.svg

The plain picture is black on white, with no shading, no key, and no frames but those of the lines or
columns. The plain outline has no word for a condition. Neither shows damage, but both still show
what's lost. A restored sign keeps its brackets and dashes, and a ring its dashes. In the picture, a gap
is a dashed box with the word "gap". In the outline, a restored end is `[ring-start]` or `[ring-end]`.

## Checking an archive
`check` reads every inscription in an archive, and either counts its signs or says why it's refused. It
also counts the gaps and cartouches, if there are any.

With `--signs`, it also refuses each inscription that `layout` would, for the same reason, and in columns
if it's given `--columns` too. Without `--signs`, it looks at no proportions.

Neither `check` nor `layout` writes a file. They exit with 1 if an inscription is refused, 2 for a bad
command line or input file, and 3 if their output was lost.

## Storing inscriptions
`put` exits with 1, and changes nothing, if the name is already stored with a different code. To
replace that code, add `--replace`, or from Python call `put(archive, name, code, replace=True)`. It
also refuses another Unicode spelling of a stored name, such as `Ḥr` with two characters for `Ḥ`, and
shows the stored one for you to copy.

Each `put` saves the whole archive. It writes a new file, called a draft, beside the archive, and then
puts it in the archive's place. So a save parts the archive from its other hard links, which keep the
old contents, and it keeps no extended attribute but the access list, which is what `setfacl` sets.

## Sharing an archive
`put` needs the right to write both the archive and its folder. A save changes nobody's right to read or
write the archive, except the saver's and the former owner's, and gives nobody else more rights to the
draft. The archive keeps its mode and, on Linux, its access list or its lack of one. A new archive gets
what any new file in its folder would.

Whoever saves the archive becomes its owner, unless that's root. If the access list names the saver, as
after `setfacl -m u:NAME:rw`, the former owner gets an entry with the rights that they had as owner.
**Otherwise the former owner has only what the mode or the list gives them,** which may be nothing.
It may also be more than before, if they had given themselves less than others, as with mode 460.

In these cases `put` gives the reason, exits with 1 and changes nothing:
- The saver is outside the archive's group, and passing it to another group would change someone's rights.
- The list's mask, which limits the rights of the users that it names, would cancel the former
  owner's entry.
- The folder is sticky, and the saver isn't root, the archive's owner or the folder's. So once the folder's
  owner has saved there, the archive's former owner no longer can.

Only Linux's own access lists are understood, and not those of macOS or NFSv4. A change of permissions
that's made in the middle of a save can be lost.

## What's proved
Stet's prover shows that these hold for every input. `stet prove --thorough` checks the proofs.

This is proved of **reading a code,** starting from the characters that were typed:
- A code is read if and only if it's correct: it's spelled in the notation (src/spelling.stet), its
  brackets pair up (src/damage.stet), and its marks make groups, with parentheses at most 100 deep
  and each cartouche a whole block of a line (src/grammar.stet).
- It's read as exactly its signs, gaps and ring ends, in order. Each sign and ring end is damaged or
  restored just as the brackets around it say, so one between a `[` and its `]` is always restored.
  A gap stays a gap.
- It gets the groups that its marks give, and each cartouche holds just the blocks typed inside it,
  between its two ends. Two codes that are read, and differ only in their brackets and white space,
  get the same groups.
- A correct code is read the same whether its lines end in `!` or `-!`, and with or without a last line
  end, as long as its brackets mark the same signs and ring ends. That the layouts are then equal is
  only tested.

This is proved of **laying it out,** for any proportions and in lines or columns, if it isn't refused:
- The layout has the same groups, signs, gaps and ring ends, in the same order and condition.
- Each group holds its parts, in order: downward in a stack or a column, in the writing direction in a
  row or a line, and the way that its line or column runs in a cartouche. Lines follow one another
  downward, and columns in the writing direction.
- Each sign's box is inside its own share of the wall, and no two shares of signs, gaps or ring ends
  overlap. No gap's share is empty.
- No sign's box is empty or enlarged, and each has its supplied shape to within 0.0001.
- Every box of one direction mirrors the other's. If one direction is refused, so is the other, and
  for the same reason.

A code that's been read is refused for **missing proportions** if and only if one of its signs has
none. The refusal holds all such signs, once each, in the order in which they first appear.

**`check --signs`** passes an archive only if every inscription loaded from it is read and can be laid
out with the named proportions, in columns if `--columns` was given and otherwise in lines.
The test that it gives each inscription passes just those, and its answer holds for both directions.

**`layout`** prints at most one layout. It's made from the named inscription, with the files and the
options that were given. Its boxes are worked out without regard to `--plain`.

These rules for drawing the boxes are proved too, but only as rules. That the printed outline and
picture follow them, and use the plain ones just with `--plain`, is only tested.
- Without `--plain`, a restored sign is cross-hatched and dashed, with its label in brackets, and no
  other sign gets any of that. A damaged sign is hatched, and an intact one is clear. A gap is
  cross-hatched, and a ring's end is shaded like a sign in the same condition.
- With `--plain`, a sign, a gap or a ring's end is dashed if and only if it's lost. A restored sign's
  label is in brackets, and so is a restored end's name in the outline. What's damaged looks intact.
- A ring is dashed at a restored end, and beside a block with no surviving sign. Elsewhere it's solid.
- A dashed box always has spaces between its dashes, however small it is.
- The room for the wall, the heading and the key is inside the picture, and no two of them overlap.
  A key that's left out takes no room.

None of the proofs rules out a crash, such as running out of memory.

## What's checked on every run
Each run checks that the old Python reader gives the same signs in the same order. It's proved that
nothing is laid out without that check, that `check` passes an archive only if every inscription loaded
from it passed, and that a correct code is refused by that check only if the two differ.

## What's only tested
`stet test --thorough --scripts` runs the tests, which cover these things that aren't proved:
- They read the picture back, and check that each sign matches the right entry in the key, that the
  hatching is defined, that just the restored signs are dashed and nothing solid covers their dashes,
  and that everything lands in the picture. They also check the key's entry for a gap. The width of text
  is an estimate, and no test runs a viewer. Five small pictures, in src/golden/, are compared line by
  line, and three of them have been looked at.
- They check that a ring is closed, has its tie bar at the end that's read last, shows its dashes, and
  crosses no sign's box.
- They check that the plain picture is black on white with no key, has the same boxes, labels and rings
  as the full one, shows no damage, and shows the dashes of what's lost even on top of a frame. They also
  check that `--plain` changes no refusal, and nothing in the outline but the conditions.
- They read back the outline and the report that `check` prints, and check that the report's line for
  an inscription has the verdict and the reason that `layout` gives.
- They check how large each share and each sign is, including the measures of gaps, cartouches and
  columns, and that `layout` refuses a correct code only for a sign that has no proportions, or a sign or
  gap that would shrink to nothing. They try random proportions from 0.0001 to 100.
- They check which mistake is reported for a wrong code, and where, and the wording of each refusal. The
  position is compared with a model's for every first mistake in up to eight signs and marks, without
  brackets.
- They cover reading the archive, the proportions and the command line, and the exit codes. It's proved
  only that a file of proportions with no sign in it is refused.
- None of the Python is proved. Its tests include what `put` refuses, several people storing inscriptions
  at once, and a failure at each step of a save.
- They check who may use the archive after a save, and its draft after each step, on thousands of random
  modes, lists and folders. Other people's rights come from a model of Linux's check, which is compared
  with the real one only for the user who runs the tests. The tests of owners and groups, and all but one
  of those of lists, run only for root.

## Where the code is
src/main.stet has the two commands. `read`, in src/grouping.stet, takes a code through src/tokens.stet,
src/damage.stet, src/line_ends.stet and src/parser.stet, and returns the tree that src/tree.stet defines.
src/reading.stet compares that with the old reader, and src/layout.stet works out its boxes. Then
src/outline.stet or src/svg.stet prints them, as src/look.stet says. NOTES.md has the rules that must
always hold, and the finer ones that this page leaves out.
