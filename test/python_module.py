#!/usr/bin/env python3
"""Tests the mission's Python module by itself."""

import subprocess
import sys
import tempfile
import unittest
from pathlib import Path

sys.dont_write_bytecode = True
sys.path.insert(0, str(Path(__file__).resolve().parent.parent / "mission"))
import inscriptions


class Tests(unittest.TestCase):
    def setUp(self):
        self.archive = Path(self.enterContext(tempfile.TemporaryDirectory())) / "tomb.json"

    def command(self, verb, *words):
        return [sys.executable, inscriptions.__file__, verb, self.archive, *words]

    def test_signs_are_read_flat(self):
        signs = inscriptions.read_signs("M23-[#X1:(Aa15#]*[N35a)] ! Z1")
        self.assertEqual(signs, ["M23", "X1", "Aa15", "N35a", "Z1"])

    def test_a_replaced_code_keeps_its_place(self):
        for name, code in [("west", "A1"), ("east", "B1"), ("west", "C1")]:
            inscriptions.put(self.archive, name, code)
        entries = inscriptions.load(self.archive)
        self.assertEqual(list(entries.items()), [("west", "C1"), ("east", "B1")])

    def test_a_bad_archive_is_refused_and_left_alone(self):
        for contents in [b"", b"\xff", b"[]", b"[" * 100_000, b'{"a": 1}', b'{"": "A1"}',
                         b'{"a\\n": "A1"}', b'{"a": "\\ud800"}', b'{"a": "A1", "a": "B1"}']:
            with self.subTest(contents[:30]):
                self.archive.write_bytes(contents)
                with self.assertRaises(inscriptions.ArchiveError):
                    inscriptions.put(self.archive, "west", "A1")
                self.assertEqual(self.archive.read_bytes(), contents)

    def test_writers_at_the_same_time_lose_nothing(self):
        expected = {f"wall-{n}": f"A{n}" for n in range(1, 13)}
        writers = [subprocess.Popen(self.command("put", *entry)) for entry in expected.items()]
        self.assertEqual([writer.wait() for writer in writers], [0] * len(expected))
        self.assertEqual(inscriptions.load(self.archive), expected)

    def test_the_signs_command(self):
        inscriptions.put(self.archive, "west", "Q3*X1:[N1]")
        self.assertEqual(subprocess.check_output(self.command("signs", "west")), b"Q3 X1 N1\n")
        missing = subprocess.run(self.command("signs", "east"), capture_output=True)
        self.assertEqual(missing.returncode, 1)
        self.assertIn(b"no inscription named east", missing.stderr)


unittest.main()
