#!/usr/bin/env python3
"""Tests who may use an archive during a save and after it. Needs Linux's access lists, and root."""

import json
import os
import shutil
import struct
import subprocess
import sys
import tempfile
import unittest
from collections import namedtuple
from pathlib import Path

sys.dont_write_bytecode = True
sys.path.insert(0, str(Path(__file__).resolve().parent.parent / "mission"))
import inscriptions

ME, COLLEAGUE = os.geteuid(), 4321
MY_GROUP = os.getegid()
BEFORE, AFTER = {"a": "A1"}, {"a": "A1", "b": "B1"}

LIST, DEFAULT_LIST = "system.posix_acl_access", "system.posix_acl_default"
TAGS = {"user:": 1, "user:{}": 2, "group:": 4, "group:{}": 8, "mask:": 16, "other:": 32}
RIGHTS = ["---", "--x", "-w-", "-wx", "r--", "r-x", "rw-", "rwx"]

# The entries are as getfacl shows them, so a file with no list has the three that its mode gives.
Access = namedtuple("Access", "owner group entries")


def listed(text):
    return dict(entry.rsplit(":", 1) for entry in text.replace("ME", str(ME)).split(", "))


def unlisted(mode):
    return {"user:": RIGHTS[mode >> 6 & 7], "group:": RIGHTS[mode >> 3 & 7], "other:": RIGHTS[mode & 7]}


def packed(entries):
    rows = []
    for whom, rights in entries.items():
        kind, number = whom.split(":")
        tag = TAGS[kind + ":{}" if number else whom]
        rows.append(struct.pack("<HHI", tag, RIGHTS.index(rights), int(number or 2**32 - 1)))
    return struct.pack("<I", 2) + b"".join(sorted(rows, key=lambda row: row[0]))


def give(path, access):
    os.chown(path, access.owner, access.group)
    os.setxattr(path, LIST, packed(access.entries))


def access_to(path):
    status = path.stat()
    if LIST not in os.listxattr(path):
        return Access(status.st_uid, status.st_gid, unlisted(status.st_mode))
    names = {tag: name for name, tag in TAGS.items()}
    rows = list(struct.iter_unpack("<HHI", os.getxattr(path, LIST)[4:]))
    entries = {names[tag].format(number): RIGHTS[rights] for tag, rights, number in rows}
    assert len(entries) == len(rows), f"someone is listed twice in {rows}"
    return Access(status.st_uid, status.st_gid, entries)


class ArchiveTest(unittest.TestCase):
    def setUp(self):
        self.folder = Path(self.enterContext(tempfile.TemporaryDirectory())).resolve()
        self.archive = self.folder / "w.json"
        self.addCleanup(os.umask, os.umask(0o022))

    def create(self, access):
        self.archive.write_text(json.dumps(BEFORE))
        give(self.archive, access)

    def assert_holds(self, codes, access):
        """Checks the archive, and that no draft is left."""
        self.assertEqual(inscriptions.load(self.archive), codes)
        self.assertEqual(access_to(self.archive), access)
        self.assertEqual(os.listdir(self.folder), ["w.json"])


class Examples(ArchiveTest):
    def run_put(self, is_privileged=False):
        command = [sys.executable, inscriptions.__file__, "put", self.archive, "b", "B1"]
        prefix = [] if is_privileged else ["setpriv", "--bounding-set=-all"]
        result = subprocess.run(prefix + command, capture_output=True, encoding="utf-8")
        return result.returncode, result.stdout, result.stderr

    def assert_saved(self, access, is_privileged=False):
        self.assertEqual(self.run_put(is_privileged), (0, "", ""))
        self.assert_holds(AFTER, access)

    def share_folder(self):
        default = listed("user::rwx, user:4321:rw-, group::r-x, mask::rwx, other::---")
        os.setxattr(self.folder, DEFAULT_LIST, packed(default))

    def test_an_archive_with_no_list_doesnt_get_its_folders(self):
        self.share_folder()
        for is_privileged in [False, True]:
            with self.subTest(is_privileged=is_privileged):
                self.create(Access(ME, MY_GROUP, unlisted(0o660)))
                self.assert_saved(Access(ME, MY_GROUP, unlisted(0o660)), is_privileged)

    def test_a_new_archive_gets_what_any_new_file_would(self):
        self.assertEqual(self.run_put(), (0, "", ""))
        self.assert_holds({"b": "B1"}, Access(ME, MY_GROUP, unlisted(0o644)))

        self.archive.unlink()
        self.share_folder()
        self.assertEqual(self.run_put(), (0, "", ""))
        inherited = listed("user::rw-, user:4321:rw-, group::r-x, mask::rw-, other::---")
        self.assert_holds({"b": "B1"}, Access(ME, MY_GROUP, inherited))


def can_run_here():
    if ME != 0 or not shutil.which("setpriv"):
        return False
    with tempfile.NamedTemporaryFile() as file:
        try:
            give(file.name, Access(COLLEAGUE, MY_GROUP, unlisted(0o600)))
        except OSError:
            return False
    return True


if can_run_here():
    unittest.main()
else:
    Path(os.environ.get("SKIP_FILE", "/dev/stderr")).write_text("needs root, setpriv and access lists\n")
