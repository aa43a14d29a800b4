# Tomb inscription code reader
`tomb` reads a mission's hieroglyph codes, rebuilds their stacked groups, and lays them out as labeled
boxes for either writing direction, with the damage shaded. It replaces the flat reader in
mission/inscriptions.py, which still stores the inscriptions, and it checks every sign order against
that reader.

## Running it
Building needs Python 3.11 or later and a C compiler. Keep out/tomb.foreign beside the program.

    stet release -o out/tomb

Store an inscription, check the archive, and lay the inscription out:

    python3 mission/inscriptions.py put walls.json sky 'Q3*[X1:N1]'
    out/tomb check walls.json
    out/tomb layout walls.json sky --signs examples/signs.csv

The last command prints each box, measured from the top left corner:

    inscription at 0,0 size 1.1x1.1
      line at 0,0 size 1.1x1.1
        stack at 0,0 size 1.1x1.1
          row at 0,0 size 1.1x0.6217
            Q3 intact at 0.0801,0.1008 size 0.35x0.42
            [X1] restored at 0.5951,0.1808 size 0.42x0.26
          [N1] restored at 0.05,0.7108 size 1x0.3

For a picture, in which the signs are numbered in reading order:

    out/tomb layout examples/tomb.json lintel --signs examples/signs.csv \
      --direction right-to-left --format svg > lintel.svg

`--signs` names a CSV file with the columns `sign`, `width` and `height`. A full-size sign is 1 high,
and a length is from 0.0001 to 100, with at most four decimal places. The example's are only rough.

`tomb` writes no file. It exits with 1 if an inscription is refused, 2 for a bad command line or input
file, and 3 if its output was lost.

## The notation
The grouping marks are listed from the tightest to the loosest. White space around a mark is ignored.

| Code | Meaning |
|-|-|
| `A1`, `Aa15`, `N35a` | a sign number |
| `M17*(Y5:N35)` | a group inside another |
| `Q3*X1` | side by side |
| `X1:N1` | one above the other |
| `A1-B1` | the next block |
| `A1!B1` | the next line |
| `[#A1#]` | damaged, but surviving: hatched |
| `[A1]` | lost, and restored by an editor: cross-hatched, with a dashed box and a bracketed label |

Brackets follow the reading order, so they can cut across groups, as in `O29:[V30-Q3*X1]:N1`.

## What's proved
These hold whenever an inscription is laid out.
- The layout has exactly the code's signs, in order, and each is damaged or restored just as the
  brackets around it say.
- The old Python reader gave the same signs in the same order. They're compared on every run.
- Each group holds its parts, in order: downward in a stack, and in the writing direction in a row or
  a line. Each sign's box is inside its own share of the wall, which is what gets shaded, and no two
  shares overlap.
- The two directions have the same groups and signs, and every box of one mirrors the other's.
- The look chosen for a restored sign is never solid, and its label is in brackets. A sign's look is
  shaded if and only if it's damaged or restored.

## What's only tested
- Splitting the typed text into sign numbers and marks, where the proofs start.
- That the marks give the right groups, and that a correct code is accepted.
- Reading the proportions, and the size that each sign gets.
- Writing the boxes and looks out as text or SVG, and the command line.
- All of the Python, including several people storing inscriptions at once.
