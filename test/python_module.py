#!/usr/bin/env python3
"""Tests the mission's Python module by itself. Its permissions are tested in access_rights.py."""

import contextlib
import errno
import itertools
import json
import os
import subprocess
import sys
import threading
import unicodedata
import unittest
from concurrent.futures import ThreadPoolExecutor
from pathlib import Path
from unittest import mock

sys.dont_write_bytecode = True
from helpers import ArchiveTest, at_each_system_call, inscriptions


def put_with_failure(step, failure, *arguments):
    """Runs put, and fails the call to the system that has this number, counting from 0.

    Returns whether put got as far as that call, and whether it reported success.
    """
    calls = itertools.count()

    def fail_at_step(name):
        if name != "close" and next(calls) == step:
            raise failure

    succeeded = False
    with contextlib.suppress(type(failure)), at_each_system_call(before=fail_at_step):
        inscriptions.put(*arguments)
        succeeded = True
    return next(calls) > step, succeeded


# The spellings in each list are canonically equivalent, and no two lists' are.
SPELLINGS = [
    ["\u1e24r", "H\u0323r"],
    ["\u1e25r", "h\u0323r"],
    ["Hr"],
    ["\uff28r"],  # A full-width H is only a compatibility form.
    ["\u1e69", "s\u0323\u0307", "s\u0307\u0323", "\u1e61\u0323"],
    ["\u00c5", "\u212b", "A\u030a"],
]


class Tests(ArchiveTest):
    def test_signs_are_read_flat(self):
        signs = inscriptions.read_signs("M23-[#X1:(Aa15#]*[N35a)] ! Z1")
        self.assertEqual(signs, ["M23", "X1", "Aa15", "N35a", "Z1"])

    def test_a_replaced_code_keeps_its_place(self):
        for name, code in [("west", "A1"), ("east", "B1"), ("west", "C1")]:
            inscriptions.put(self.archive, name, code, replace=True)
        entries = inscriptions.load(self.archive)
        self.assertEqual(list(entries.items()), [("west", "C1"), ("east", "B1")])

    def test_the_command_replaces_a_code_only_if_it_is_asked_to(self):
        contents = b'{"sky":"Q3*[X1:N1]"}'
        self.archive.write_bytes(contents)
        refused = self.run_put("sky", "oops(")
        self.assertEqual((refused.returncode, refused.stdout, refused.stderr), (
            1, "", f"{self.archive}: sky already has a different code, so --replace is needed\n"))
        self.assertEqual(self.archive.read_bytes(), contents)
        self.assertEqual(os.listdir(self.folder), ["tomb.json"])

        self.assertEqual(self.run_put("sky", "Q3*[X1:N1]").returncode, 0)
        self.assertEqual(self.run_put("sky", "oops(", "--replace").returncode, 0)
        self.assertEqual(self.run_put("--replace", "reed", "M17").returncode, 0)
        self.assertEqual(inscriptions.load(self.archive), {"sky": "oops(", "reed": "M17"})

    def test_the_function_refuses_a_code_that_differs_at_all(self):
        for old, new in itertools.product(["", "A1", "A1 ", "a1", "A1!", "[A1]"], repeat=2):
            with self.subTest(old=old, new=new):
                self.archive.write_text(json.dumps({"west": old}))
                if old == new:
                    inscriptions.put(self.archive, "west", new)
                else:
                    with self.assertRaisesRegex(inscriptions.ArchiveError, "--replace"):
                        inscriptions.put(self.archive, "west", new)
                self.assertEqual(inscriptions.load(self.archive), {"west": old})

    def test_just_another_spelling_of_a_stored_name_is_refused(self):
        names = [(name, meaning) for meaning, names in enumerate(SPELLINGS) for name in names]
        for (old, old_meaning), (new, new_meaning) in itertools.permutations(names, 2):
            for code, replace in itertools.product(["A1", "B1"], [False, True]):
                with self.subTest(old=ascii(old), new=ascii(new), code=code, replace=replace):
                    self.archive.write_text(json.dumps({old: "A1"}))
                    if old_meaning == new_meaning:
                        with self.assertRaisesRegex(inscriptions.ArchiveError, f"\n{old}$"):
                            inscriptions.put(self.archive, new, code, replace=replace)
                        self.assertEqual(self.archive.read_text(), json.dumps({old: "A1"}))
                    else:
                        inscriptions.put(self.archive, new, code, replace=replace)
                        self.assertEqual(inscriptions.load(self.archive), {old: "A1", new: code})

    def test_the_command_shows_the_stored_spelling_so_that_it_can_be_copied(self):
        inscriptions.put(self.archive, "H\u0323r", "A1")
        refused = self.run_put("\u1e24r", "B1", "--replace")
        shown = refused.stderr.splitlines()[-1]
        self.assertEqual((refused.returncode, refused.stdout, shown), (1, "", "H\u0323r"))
        lookup = subprocess.run(self.command("signs", "\u1e24r"), capture_output=True)
        self.assertEqual(lookup.returncode, 1)

        self.assertEqual(self.run_put(shown, "B1", "--replace").returncode, 0)
        self.assertEqual(inscriptions.load(self.archive), {"H\u0323r": "B1"})

    def test_an_archive_that_has_two_spellings_keeps_both_and_gets_no_third(self):
        one, other, third = "\u00c5", "A\u030a", "\u212b"
        self.archive.write_text(json.dumps({one: "A1", other: "B1"}))
        inscriptions.put(self.archive, one, "A1")
        inscriptions.put(self.archive, other, "C1", replace=True)
        inscriptions.put(self.archive, "west", "D1")
        with self.assertRaisesRegex(inscriptions.ArchiveError, f"\n{one}\n{other}$"):
            inscriptions.put(self.archive, third, "E1")
        self.assertEqual(inscriptions.load(self.archive), {one: "A1", other: "C1", "west": "D1"})

    def test_a_bad_archive_is_refused_and_left_alone(self):
        for contents in [b"", b"\xff", b"[]", b"[" * 100_000, b'{"a": 1}', b'{"": "A1"}',
                         b'{"a\\n": "A1"}', b'{"a": "\\ud800"}', b'{"a": "A1", "a": "B1"}']:
            with self.subTest(contents[:30]):
                self.archive.write_bytes(contents)
                with self.assertRaises(inscriptions.ArchiveError):
                    inscriptions.put(self.archive, "west", "A1")
                self.assertEqual(self.archive.read_bytes(), contents)

    def test_a_code_is_stored_just_as_it_was_typed(self):
        for code in ["", " A1 - [B1\n", "a1\t#é", '"\\']:
            inscriptions.put(self.archive, "west", code, replace=True)
            self.assertEqual(inscriptions.load(self.archive), {"west": code})

    def test_an_entry_that_would_spoil_the_archive_is_refused(self):
        inscriptions.put(self.archive, "west", "A1")
        for name, code in [("", "B1"), ("a\n", "B1"), ("east", None), ("east", "\ud800")]:
            with self.subTest(name), self.assertRaises(inscriptions.ArchiveError):
                inscriptions.put(self.archive, name, code)
        self.assertEqual(inscriptions.load(self.archive), {"west": "A1"})

    def test_a_save_that_fails_leaves_the_old_archive(self):
        inscriptions.put(self.archive, "west", "A1")
        with mock.patch("os.fsync", side_effect=OSError), self.assertRaises(OSError):
            inscriptions.put(self.archive, "east", "B1")
        self.assertEqual(inscriptions.load(self.archive), {"west": "A1"})
        self.assertEqual(os.listdir(self.folder), ["tomb.json"])

    def test_an_archive_that_cant_be_looked_up_isnt_taken_for_missing(self):
        inscriptions.put(self.archive, "west", "A1")
        with mock.patch("os.stat", side_effect=OSError(errno.EIO, "the disk failed")):
            with contextlib.suppress(OSError):
                inscriptions.put(self.archive, "east", "B1")
        self.assertIn("west", inscriptions.load(self.archive))

    def test_nothing_is_lost_or_left_behind_whichever_step_of_a_save_fails(self):
        before, after = {"west": "A1"}, {"west": "A1", "east": "B1"}
        link = self.archive.with_name("link.json")
        link.symlink_to(self.archive)
        for failure in [OSError(errno.EIO, "the disk failed"), KeyboardInterrupt()]:
            for step in itertools.count():
                self.archive.write_text(json.dumps(before))
                was_reached, succeeded = put_with_failure(step, failure, link, "east", "B1")
                allowed = [after] if succeeded else [before, after]
                self.assertIn(inscriptions.load(self.archive), allowed, f"step {step}")
                self.assertTrue(link.is_symlink(), f"step {step}")
                self.assertCountEqual(link.parent.iterdir(), [link, self.archive], f"step {step}")
                if not was_reached:
                    break
            self.assertTrue(succeeded)
            self.assertGreater(step, 10, "too few calls were seen for this to be a test")

    def test_no_other_file_is_changed_whatever_name_the_draft_has(self):
        inscriptions.put(self.archive, "west", "A1")
        diary = self.archive.with_name("diary.txt")
        diary.write_text("day one")
        planted = []

        def plant_link(event, arguments):
            """Gets in first, as another user could, at the first new file that's opened."""
            if event == "open" and not planted and isinstance(arguments[0], (str, Path)):
                path = Path(arguments[0])
                if path.parent == self.folder and not path.exists():
                    planted.append(path)
                    path.symlink_to(diary)

        sys.addaudithook(plant_link)
        with contextlib.suppress(FileExistsError):
            inscriptions.put(self.archive, "east", "B1")
        self.assertEqual(diary.read_text(), "day one")
        self.assertEqual([path.readlink() for path in planted], [diary])

    def test_a_save_leaves_another_hard_link_with_the_old_contents(self):
        inscriptions.put(self.archive, "west", "A1")
        backup = self.archive.with_name("backup.json")
        backup.hardlink_to(self.archive)
        inscriptions.put(self.archive, "east", "B1")
        self.assertEqual(inscriptions.load(self.archive), {"west": "A1", "east": "B1"})
        self.assertEqual(inscriptions.load(backup), {"west": "A1"})

    def test_a_save_keeps_no_other_extended_attribute(self):
        inscriptions.put(self.archive, "west", "A1")
        try:
            os.setxattr(self.archive, "user.xdg.tags", b"tomb")
        except (AttributeError, OSError):
            self.skipTest("this system has no such attributes")
        inscriptions.put(self.archive, "east", "B1")
        self.assertNotIn("user.xdg.tags", os.listxattr(self.archive))

    def test_a_name_that_a_later_python_stored_doesnt_spoil_the_archive(self):
        # This hieroglyph came with Unicode 15, so Python 3.12 knows it and 3.11 doesn't.
        entries = {"west": "A1", "cartouche \U0001342f": "B1"}
        self.assertEqual(inscriptions.decode(json.dumps(entries).encode()), entries)

    def test_every_name_that_any_python_can_store_is_read_and_no_unsafe_one(self):
        def is_read(name):
            with contextlib.suppress(inscriptions.ArchiveError):
                return name in inscriptions.decode(json.dumps({name: "A1"}).encode())
            return False

        # Unicode has promised never to assign these, and XML can't hold two of them.
        never = {*range(0xFDD0, 0xFDF0), *range(0xFFFE, 0x110000, 0x10000),
                 *range(0xFFFF, 0x110000, 0x10000)}
        known, unknown, unsafe = [], [], []
        for character in map(chr, range(0x110000)):
            may_come = unicodedata.category(character) == "Cn" and ord(character) not in never
            (known if character.isprintable() else unknown if may_come else unsafe).append(character)

        self.assertTrue(is_read("".join(known + unknown)))
        self.assertEqual([character for character in unsafe if is_read(character)], [])

        # A later Python may find that an unknown character can't be printed, so none is stored.
        inscriptions.put(self.archive, "".join(known), "A1")
        for character in unknown[::1000]:
            with self.assertRaises(inscriptions.ArchiveError):
                inscriptions.put(self.archive, character, "A1")

    def test_a_byte_order_mark_is_ignored(self):
        self.assertEqual(inscriptions.decode(b'\xef\xbb\xbf{"west": "A1"}'), {"west": "A1"})

    def test_writers_at_the_same_time_lose_nothing(self):
        expected = {f"wall-{n}": f"A{n}" for n in range(1, 13)}
        writers = [subprocess.Popen(self.command("put", *entry)) for entry in expected.items()]
        self.assertEqual([writer.wait() for writer in writers], [0] * len(expected))
        self.assertEqual(inscriptions.load(self.archive), expected)

    def race(self, entries):
        """Stores these at the same time, and returns the entries that weren't refused."""
        start = threading.Barrier(len(entries))

        def is_stored(entry):
            start.wait()
            with contextlib.suppress(inscriptions.ArchiveError):
                inscriptions.put(self.archive, *entry)
                return True
            return False

        with ThreadPoolExecutor(len(entries)) as pool:
            return list(itertools.compress(entries, pool.map(is_stored, entries)))

    def test_just_one_of_the_calls_that_race_for_a_new_name_succeeds(self):
        expected = {}
        for name in ["west", "east", "north", "south"]:  # The first has no archive yet.
            winners = self.race([(name, f"A{n}") for n in range(1, 13)])
            self.assertEqual(len(winners), 1)
            expected.update(winners)
            self.assertEqual(inscriptions.load(self.archive), expected)

    def test_just_one_of_the_spellings_that_race_is_stored(self):
        winners = self.race([(name, "A1") for names in SPELLINGS for name in names])
        self.assertEqual([sum(name in names for name, _ in winners) for names in SPELLINGS],
                         [1] * len(SPELLINGS))
        self.assertEqual(inscriptions.load(self.archive), dict(winners))

    def test_just_one_of_the_commands_that_race_for_a_new_name_succeeds(self):
        codes = [f"A{n}" for n in range(1, 13)]
        with ThreadPoolExecutor(len(codes)) as pool:
            exits = list(pool.map(lambda code: self.run_put("west", code).returncode, codes))
        self.assertEqual(sorted(exits), [0] + [1] * 11)
        self.assertEqual(inscriptions.load(self.archive), {"west": codes[exits.index(0)]})

    def test_the_signs_command(self):
        inscriptions.put(self.archive, "west", "Q3*X1:[N1]")
        self.assertEqual(subprocess.check_output(self.command("signs", "west")), b"Q3 X1 N1\n")
        missing = subprocess.run(self.command("signs", "east"), capture_output=True)
        self.assertEqual(missing.returncode, 1)
        self.assertIn(b"no inscription named east", missing.stderr)


unittest.main()
