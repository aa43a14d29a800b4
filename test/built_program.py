#!/usr/bin/env python3
"""Runs the built program, $PROGRAM, on archives that the Python module wrote."""

import itertools
import json
import os
import subprocess
import sys
import unittest
from pathlib import Path
from xml.etree import ElementTree

PROJECT = Path(__file__).resolve().parent.parent
sys.dont_write_bytecode = True
sys.path.insert(0, str(PROJECT / "mission"))
import inscriptions

EXAMPLE = PROJECT / "examples" / "tomb.json"
SIGNS = PROJECT / "examples" / "signs.csv"


def run(*words):
    return subprocess.run([os.environ["PROGRAM"], *words], capture_output=True, encoding="utf-8")


def layout(archive, name, *options):
    return run("layout", archive, name, "--signs", SIGNS, *options)


def edges(rect):
    x, y, width, height = (int(rect.get(name)) for name in ("x", "y", "width", "height"))
    return x, y, x + width, y + height


def drawn_signs(archive, name, direction):
    """Returns the label, the condition and the box of each sign in a picture."""
    picture = layout(archive, name, "--format", "svg", "--direction", direction).stdout
    groups = ElementTree.fromstring(picture).iterfind("{*}g[@id='wall']/{*}g")
    return [(label.text, g.get("class"), edges(box)) for g in groups for _, box, label in [g]]


class Tests(unittest.TestCase):
    def test_the_example_in_both_directions(self):
        forward = drawn_signs(EXAMPLE, "lintel", "left-to-right")
        backward = drawn_signs(EXAMPLE, "lintel", "right-to-left")

        numbers = [label.split()[1].strip("[]") for label, _, _ in forward]
        self.assertEqual(numbers, inscriptions.read_signs(inscriptions.load(EXAMPLE)["lintel"]))
        conditions = "".join(condition[0] for _, condition, _ in forward)
        self.assertEqual(conditions, "iiiiiddiirrri" + "iiidddiirii")

        for (_, _, a), (_, _, b) in itertools.combinations(forward, 2):
            self.assertTrue(a[2] <= b[0] or a[3] <= b[1], f"{a} isn't left of or above {b}")

        width = forward[0][2][0] + backward[0][2][2]
        mirrored = [(label, condition, (width - right, top, width - left, bottom))
                    for label, condition, (left, top, right, bottom) in forward]
        self.assertEqual(backward, mirrored)

    def test_a_name_from_a_later_unicode_is_checked_and_drawn(self):
        name = "cartouche \U0001342f\U00050000"
        Path("later.json").write_text(json.dumps({name: "Q3"}))
        self.assertEqual(run("check", "later.json").stdout,
                         f"{name}: ok: 1 sign, 0 damaged, 0 restored\n")
        picture = ElementTree.fromstring(layout("later.json", name, "--format", "svg").stdout)
        self.assertEqual(picture.findtext("{*}text"), f"{name} (read left to right →)")

    def test_a_hundred_thousand_signs(self):
        line = "-".join(["Q3*[X1:N1-M17]*(Y5:[#N35#])-G17-D21:X1*Aa1"] * 100)
        inscriptions.put("large.json", "wall", "!".join([line] * 100))
        for options in [[], ["--signs", SIGNS]]:
            self.assertEqual(run("check", "large.json", *options).stdout,
                             "wall: ok: 100,000 signs, 10,000 damaged, 30,000 restored\n")
        self.assertEqual(len(drawn_signs("large.json", "wall", "right-to-left")), 100_000)

    def test_fifty_thousand_cartouches_in_columns(self):
        column = "-".join(["<-Q3*[X1]:/-//-[#G17>#]"] * 500)
        inscriptions.put("kings.json", "wall", "!".join([column] * 100))
        self.assertEqual(run("check", "kings.json", "--signs", SIGNS, "--columns").stdout,
                         "wall: ok: 150,000 signs, 50,000 damaged, 50,000 restored, "
                         "100,000 gaps, 50,000 cartouches\n")
        outline = layout("kings.json", "wall", "--columns").stdout
        self.assertEqual((outline.count("column at"), outline.count("ring-end damaged")), (100, 50_000))

    def test_a_large_wall_has_the_same_boxes_when_it_is_plain(self):
        column = "-".join(["[<Q3]*X1:/-//-[#G17>#]"] * 200)
        inscriptions.put("plain.json", "wall", "!".join([column] * 100))

        def signs(*style):
            picture = layout("plain.json", "wall", "--columns", "--direction", "right-to-left",
                             "--format", "svg", *style).stdout
            groups = ElementTree.fromstring(picture).iterfind("{*}g[@id='wall']/{*}g[{*}text]")
            return [(g[-1].text, edges(g[-2])) for g in groups]

        plain = signs("--plain")
        self.assertEqual(len(plain), 100_000)
        self.assertEqual([each for each in plain if each[0] != "gap"], signs())

    def test_the_example_jamb_is_a_picture_with_a_ring_and_gaps(self):
        picture = layout(EXAMPLE, "jamb", "--columns", "--format", "svg").stdout
        wall = ElementTree.fromstring(picture).find("{*}g[@id='wall']")
        numbers = [label.text.split()[1].strip("[]") for label in wall.iterfind("{*}g/{*}text")]
        self.assertEqual(numbers, inscriptions.read_signs(inscriptions.load(EXAMPLE)["jamb"]))
        self.assertEqual(len(wall.findall("{*}g[@class='gap']")), 2)
        self.assertEqual(len(wall.findall("{*}path[@class='tie-bar']")), 1)

    def test_a_hundred_thousand_missing_signs_are_all_named(self):
        numbers = [f"Zz{n}" for n in range(100_000, 0, -1)]
        inscriptions.put("missing.json", "wall", "-".join(numbers * 2))
        reason = f"no proportions were supplied for {', '.join(numbers)}\n"
        refused = layout("missing.json", "wall")
        self.assertEqual((refused.returncode, refused.stdout), (1, ""))
        self.assertEqual(refused.stderr, f"tomb: wall: {reason}")
        self.assertEqual(run("check", "missing.json", "--signs", SIGNS).stdout,
                         f"wall: refused: {reason}")

    def test_the_deepest_nesting(self):
        inscriptions.put("deep.json", "rows", "G17*(" * 100 + "G17" + ")" * 100)
        self.assertEqual(layout("deep.json", "rows").stdout.count("G17 intact"), 101)

        inscriptions.put("deep.json", "spiral", "G17:G17*(" * 100 + "G17" + ")" * 100)
        spiral = layout("deep.json", "spiral")
        self.assertEqual((spiral.returncode, spiral.stdout, spiral.stderr),
                         (1, "", "tomb: spiral: G17 would shrink to nothing in its group\n"))

    def test_output_that_is_lost_exits_with_3(self):
        with open(EXAMPLE) as unwritable:
            result = subprocess.run([os.environ["PROGRAM"], "check", EXAMPLE],
                                    stdout=unwritable, stderr=subprocess.DEVNULL)
        self.assertEqual(result.returncode, 3)


unittest.main()
