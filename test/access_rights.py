#!/usr/bin/env python3
"""Tests who may use an archive during a save and after it.

Most of these tests need root and Linux's access lists, and are skipped without them. The model of
Linux's check and the packing of lists share no code with the module, so one slip can't change both.
"""

import contextlib
import ctypes
import errno
import itertools
import json
import os
import random
import shutil
import struct
import sys
import tempfile
import unittest
from collections import namedtuple
from pathlib import Path
from unittest import mock

sys.dont_write_bytecode = True
from helpers import IS_ROOT, ArchiveTest, at_each_system_call, inscriptions

USERS = ME, COLLEAGUE, GUEST, STRANGER = os.geteuid(), 4321, 4322, 4323
GROUPS = MY_GROUP, THEIR_GROUP, THIRD_GROUP, FOURTH_GROUP = os.getegid(), 5001, 5002, 5003
MEMBERSHIPS = [groups for count in range(5) for groups in itertools.combinations(GROUPS, count)]
BEFORE, AFTER = {"a": "A1"}, {"a": "A1", "b": "B1"}

GROUP_WOULD_LOSE = "its group would lose its rights, since a new copy can't be given to it"
RIGHTS_WOULD_CHANGE = "someone's rights to it would change, since a new copy can't be given to its group"
MASK_IS_NARROW = ("its owner's rights can't be kept, since the mask of its access list doesn't allow "
                  "reading and writing")
FOLDER_IS_STICKY = "its folder is sticky, so only the archive's owner or the folder's can save there"

LIST, DEFAULT_LIST = "system.posix_acl_access", "system.posix_acl_default"
TAGS = {"user:": 1, "user:{}": 2, "group:": 4, "group:{}": 8, "mask:": 16, "other:": 32}
RIGHTS = ["---", "--x", "-w-", "-wx", "r--", "r-x", "rw-", "rwx"]
TO_OPEN = {"r", "w", "rw"}

# The entries are as getfacl shows them, so a file with no list has the three that its mode gives.
Access = namedtuple("Access", "owner group entries")


def listed(text):
    return dict(entry.rsplit(":", 1) for entry in text.replace("ME", str(ME)).split(", "))


def unlisted(mode):
    return {"user:": RIGHTS[mode >> 6 & 7], "group:": RIGHTS[mode >> 3 & 7], "other:": RIGHTS[mode & 7]}


def packed(entries):
    rows = []
    for whom, rights in entries.items():
        kind, number = whom.split(":")
        tag = TAGS[kind + ":{}" if number else whom]
        rows.append(struct.pack("<HHI", tag, RIGHTS.index(rights), int(number or 2**32 - 1)))
    return struct.pack("<I", 2) + b"".join(sorted(rows, key=lambda row: row[0]))


def give(path, access):
    os.chown(path, access.owner, access.group)
    os.setxattr(path, LIST, packed(access.entries))


def has_list(path):
    try:
        return hasattr(os, "listxattr") and LIST in os.listxattr(path)
    except OSError as error:
        if error.errno != errno.ENOTSUP:
            raise
        return False


def access_to(path):
    status = path.stat()
    if not has_list(path):
        return Access(status.st_uid, status.st_gid, unlisted(status.st_mode))
    names = {tag: name for name, tag in TAGS.items()}
    rows = list(struct.iter_unpack("<HHI", os.getxattr(path, LIST)[4:]))
    entries = {names[tag].format(number): RIGHTS[rights] for tag, rights, number in rows}
    assert len(entries) == len(rows), f"someone is listed twice in {rows}"
    return Access(status.st_uid, status.st_gid, entries)


def rights_of(access, user, groups):
    """A model of Linux's check. Returns each set of rights that this person can get at once."""
    owner, group, entries = access
    mask = entries.get("mask:", "rwx")
    if user == owner:
        matches, mask = [entries["user:"]], "rwx"
    elif mask == "---":  # Linux then goes by the mode alone.
        matches = ["---"] if group in groups else []
    elif f"user:{user}" in entries:
        matches = [entries[f"user:{user}"]]
    else:
        names = [f"group:{each}" for each in groups] + ["group:"] * (group in groups)
        matches = [entries[name] for name in names if name in entries]
    granted = [set(rights) & set(mask) for rights in matches] or [set(entries["other:"])]
    return {wanted for wanted in ["r", "w", "x", "rw", "rx", "wx", "rwx"]
            if any(set(wanted) <= each for each in granted)}


def whose_rights_differ(before, after):
    """Returns such people, whatever groups they're in, apart from the saver and the former owner."""
    return [(user, groups) for user in USERS if user not in (ME, before.owner) for groups in MEMBERSHIPS
            if rights_of(before, user, groups) != rights_of(after, user, groups)]


def who_gains(archive, draft):
    """Returns those who may do more to a draft than to its archive, apart from the saver.

    An owner who's being replaced is left out too, and gets whatever the save leaves them.
    """
    users = [user for user in USERS if user != ME and (user != archive.owner or user == draft.owner)]
    return [(user, groups) for user in users for groups in MEMBERSHIPS
            if rights_of(draft, user, groups) - rights_of(archive, user, groups)]


@contextlib.contextmanager
def privileges(are_kept):
    """Unless they're kept, permissions apply to root as they do to anyone, with no new process."""
    libc = ctypes.CDLL(None)
    header, usual = (ctypes.c_uint32 * 2)(0x20080522, 0), (ctypes.c_uint32 * 6)()
    assert libc.capget(header, usual) == 0
    lowered = (ctypes.c_uint32 * 6)(0, *usual[1:3], 0, *usual[4:])  # None of them is effective.
    assert libc.capset(header, usual if are_kept else lowered) == 0
    try:
        yield
    finally:
        assert libc.capset(header, usual) == 0


def draw_entries(draw):
    """Draws a mode or a list. It's mostly a usual one, but it can be any that Linux allows."""
    names = ["user:", "group:", "other:"]
    if draw.random() < 0.75:
        named = [f"user:{user}" for user in USERS[:3]] + [f"group:{group}" for group in GROUPS]
        names += ["mask:", *(name for name in named if draw.random() < 0.4)]
    return {name: draw.choice(RIGHTS + ["rw-"] * 12 + ["r--", "---"] * 3) for name in names}


# A folder's group is the one that its new files start in.
Case = namedtuple("Case", "access folder_owner folder_group is_sticky default_list umask is_privileged")


def draw_case(draw):
    owner, group = draw.choice([ME, COLLEAGUE]), draw.choice([MY_GROUP, THEIR_GROUP, THEIR_GROUP])
    return Case(access=Access(owner, group, draw_entries(draw)),
                folder_owner=draw.choice([ME, COLLEAGUE]),
                folder_group=draw.choice(GROUPS[:3]),
                is_sticky=draw.random() < 0.25,
                default_list=draw.choice([None, draw_entries(draw)]),
                umask=draw.choice([0o000, 0o022, 0o077]),
                is_privileged=draw.random() < 0.2)


def access_after(case):
    """Returns the access that a save should leave, or None if it should be refused."""
    before = case.access
    if case.is_privileged:
        return before
    if "rw" not in rights_of(before, ME, [MY_GROUP]):
        return None
    if case.is_sticky and ME not in (before.owner, case.folder_owner):
        return None

    after = before._replace(owner=ME, group=MY_GROUP if before.group == MY_GROUP else case.folder_group)
    if whose_rights_differ(before, after):
        return None
    if before.owner != ME and f"user:{ME}" in before.entries:
        if before.entries["mask:"] == "---":  # No entry would count, and the mask mustn't change.
            return None
        after = after._replace(entries=before.entries | {f"user:{before.owner}": before.entries["user:"]})
    return after


def true_reasons(case, path):
    """Yields the reasons that a refusal may give."""
    before, moved = case.access, case.access._replace(group=case.folder_group)
    if "rw" not in rights_of(before, ME, [MY_GROUP]):
        yield f"[Errno 13] Permission denied: '{path}'"
    if rights_of(before, STRANGER, [before.group]) - rights_of(moved, STRANGER, [before.group]):
        yield GROUP_WOULD_LOSE
    elif whose_rights_differ(before, moved):
        yield RIGHTS_WOULD_CHANGE
    if before.entries.get("mask:") == "---":
        yield MASK_IS_NARROW
    if case.is_sticky and ME not in (before.owner, case.folder_owner):
        yield FOLDER_IS_STICKY


def can_set_up_any_access():
    if not IS_ROOT or not shutil.which("setpriv"):
        return False
    with tempfile.NamedTemporaryFile() as file:
        try:
            give(file.name, Access(COLLEAGUE, MY_GROUP, unlisted(0o600)))
        except OSError:
            return False
    return True


CAN_SET_UP_ANY_ACCESS = can_set_up_any_access()


class AsAnyUser(ArchiveTest):
    def test_permissions_arent_passed_to_a_link_that_takes_the_drafts_place(self):
        inscriptions.put(self.archive, "west", "A1")
        self.archive.chmod(0o666)
        diary = self.archive.with_name("diary.txt")
        diary.touch(0o600)
        before, swapped = access_to(diary), []

        def swap_draft(call):
            if call.endswith(("chown", "chmod")) and not swapped:
                swapped.extend(diary.parent.glob("*.draft"))
                for draft in swapped:
                    draft.unlink()
                    draft.symlink_to(diary)

        with at_each_system_call(before=swap_draft):
            inscriptions.put(self.archive, "east", "B1")
        self.assertEqual((len(swapped), access_to(diary)), (1, before))

    def test_a_save_follows_a_link_and_keeps_the_permissions(self):
        inscriptions.put(self.archive, "west", "A1")
        self.archive.chmod(0o660)
        link = self.archive.with_name("link.json")
        link.symlink_to(self.archive)
        inscriptions.put(link, "east", "B1")
        self.assertEqual(inscriptions.load(self.archive), {"west": "A1", "east": "B1"})
        self.assertEqual(self.archive.stat().st_mode & 0o777, 0o660)

    def test_a_read_only_archive_is_left_alone(self):
        inscriptions.put(self.archive, "west", "A1")
        self.archive.chmod(0o444)
        result = self.run_put("west", "B1", "--replace", is_privileged=False)
        self.assertEqual(inscriptions.load(self.archive), {"west": "A1"})
        self.assertEqual(result.returncode, 1)
        self.assertIn("Permission denied", result.stderr)

    def test_a_save_keeps_an_access_list_but_not_the_time_of_the_last_change(self):
        inscriptions.put(self.archive, "west", "A1")
        access_list = packed(listed("user::rw-, user:4321:rw-, group::---, mask::rw-, other::---"))
        try:
            os.setxattr(self.archive, LIST, access_list)
        except (AttributeError, OSError):
            self.skipTest("this system has no such lists")

        os.utime(self.archive, (0, 0))
        inscriptions.put(self.archive, "east", "B1")
        self.assertIn(LIST, os.listxattr(self.archive))
        self.assertEqual(os.getxattr(self.archive, LIST), access_list)
        self.assertGreater(self.archive.stat().st_mtime, 0)


@unittest.skipUnless(IS_ROOT, "only root can give a file away")
class OwnersAndGroups(ArchiveTest):
    def test_a_shared_archive_keeps_its_group(self):
        inscriptions.put(self.archive, "west", "A1")
        os.chown(self.archive, -1, THEIR_GROUP)
        inscriptions.put(self.archive, "east", "B1")
        self.assertEqual(self.archive.stat().st_gid, THEIR_GROUP)

    def test_a_save_obeys_the_permissions_and_keeps_them_whoever_owns_the_archive(self):
        # A new file starts in a group that isn't ours, so that keeping ours takes a change too.
        os.chown(self.folder, -1, THIRD_GROUP)
        self.folder.chmod(0o2700)
        modes = [0o444, 0o600, 0o640, 0o644, 0o660, 0o664, 0o666]
        for owner, group, mode in itertools.product([ME, COLLEAGUE], [MY_GROUP, THEIR_GROUP], modes):
            access = Access(owner, group, unlisted(mode))
            with self.subTest(owner=owner, group=group, mode=oct(mode)):
                self.archive.write_text("{}")
                os.chown(self.archive, owner, group)
                self.archive.chmod(mode)
                result = self.run_put("west", "A1", is_privileged=False)

                for_owner, for_group, for_others = mode >> 6, mode >> 3 & 7, mode & 7
                mine = for_owner if owner == ME else for_group if group == MY_GROUP else for_others
                would_harm_group = group != MY_GROUP and for_group != for_others
                if mine != 6 or would_harm_group:
                    self.assertEqual((result.returncode, inscriptions.load(self.archive)), (1, {}))
                    self.assertEqual(access_to(self.archive), access)
                else:
                    self.assertEqual(result.returncode, 0)
                    self.assertEqual(inscriptions.load(self.archive), {"west": "A1"})
                    kept_group = MY_GROUP if group == MY_GROUP else THIRD_GROUP
                    self.assertEqual(access_to(self.archive), Access(ME, kept_group, unlisted(mode)))

                # With its privileges, root changes nothing about who may use it.
                os.chown(self.archive, owner, group)
                inscriptions.put(self.archive, "east", "B1")
                self.assertEqual(access_to(self.archive), access)


@unittest.skipUnless(CAN_SET_UP_ANY_ACCESS, "needs root, setpriv and access lists")
class AccessListTest(ArchiveTest):
    def create(self, access):
        self.archive.write_text(json.dumps(BEFORE))
        give(self.archive, access)

    def assert_holds(self, codes, access):
        """Checks the archive, and that no draft is left."""
        self.assertEqual(inscriptions.load(self.archive), codes)
        self.assertEqual(access_to(self.archive), access)
        self.assertEqual(os.listdir(self.folder), [self.archive.name])


class Examples(AccessListTest):
    def outcome_of_put(self, is_privileged=False):
        result = self.run_put("b", "B1", is_privileged=is_privileged)
        return result.returncode, result.stdout, result.stderr

    def assert_saved(self, access, is_privileged=False):
        self.assertEqual(self.outcome_of_put(is_privileged), (0, "", ""))
        self.assert_holds(AFTER, access)

    def assert_refused(self, reason):
        access, contents = access_to(self.archive), self.archive.read_bytes()
        self.assertEqual(self.outcome_of_put(), (1, "", f"{self.archive}: {reason}\n"))
        self.assert_holds(BEFORE, access)
        self.assertEqual(self.archive.read_bytes(), contents)

    def share_folder(self):
        default = listed("user::rwx, user:4321:rw-, group::r-x, mask::rwx, other::---")
        os.setxattr(self.folder, DEFAULT_LIST, packed(default))

    def test_an_archive_with_no_list_doesnt_get_its_folders(self):
        self.share_folder()
        for is_privileged in [False, True]:
            with self.subTest(is_privileged=is_privileged):
                self.create(Access(ME, MY_GROUP, unlisted(0o660)))
                self.assert_saved(Access(ME, MY_GROUP, unlisted(0o660)), is_privileged)

    def test_a_new_archive_gets_what_any_new_file_would(self):
        self.assertEqual(self.outcome_of_put(), (0, "", ""))
        self.assert_holds({"b": "B1"}, Access(ME, MY_GROUP, unlisted(0o644)))

        self.archive.unlink()
        self.share_folder()
        self.assertEqual(self.outcome_of_put(), (0, "", ""))
        inherited = listed("user::rw-, user:4321:rw-, group::r-x, mask::rw-, other::---")
        self.assert_holds({"b": "B1"}, Access(ME, MY_GROUP, inherited))

    def test_a_disk_that_keeps_no_lists_still_keeps_the_mode(self):
        self.create(Access(ME, MY_GROUP, unlisted(0o640)))
        unsupported = mock.Mock(side_effect=OSError(errno.ENOTSUP, "there are no lists here"))
        with mock.patch.multiple(os, getxattr=unsupported, setxattr=unsupported, removexattr=unsupported):
            inscriptions.put(self.archive, "b", "B1")
        self.assert_holds(AFTER, Access(ME, MY_GROUP, unlisted(0o640)))

    def test_a_save_is_refused_if_the_drafts_list_cant_be_put_right(self):
        self.share_folder()
        shared = listed("user::rw-, user:4322:rw-, group::---, mask::rw-, other::---")
        for entries, call, code in [(shared, "os.getxattr", errno.EIO),
                                    (shared, "os.setxattr", errno.ENOTSUP),
                                    (unlisted(0o660), "os.removexattr", errno.EIO)]:
            self.create(Access(ME, MY_GROUP, entries))
            with mock.patch(call, side_effect=OSError(code, "it failed")), self.assertRaises(OSError):
                inscriptions.put(self.archive, "b", "B1")
            self.assert_holds(BEFORE, Access(ME, MY_GROUP, entries))

    def test_a_watcher_gets_nothing_from_the_draft_of_a_private_archive(self):
        self.folder.chmod(0o755)
        self.create(Access(ME, MY_GROUP, unlisted(0o600)))
        seen, opened = [], []

        def watch():
            for draft in self.folder.glob("*.draft"):
                seen.append(draft)
                if draft.stat().st_mode & 0o004:
                    opened.append(self.enterContext(open(draft)))

        with privileges(False), at_each_system_call(after=watch):
            inscriptions.put(self.archive, "b", "B1")
        self.assertTrue(seen)
        self.assertEqual({file.read() for file in opened}, set())

    def test_a_file_that_takes_the_archives_place_doesnt_get_its_contents(self):
        self.folder.chmod(0o777)
        self.create(Access(ME, MY_GROUP, unlisted(0o600)))
        decoy = self.folder / "decoy.json"
        decoy.write_text("{}")
        give(decoy, Access(STRANGER, MY_GROUP, unlisted(0o666)))

        def swap():
            if decoy.exists() and any(self.folder.glob("*.draft")):
                decoy.replace(self.archive)

        with privileges(False), at_each_system_call(after=swap):
            inscriptions.put(self.archive, "b", "B1")
        self.assert_holds(AFTER, Access(ME, MY_GROUP, unlisted(0o600)))

    def test_the_former_owner_gets_an_entry_if_the_list_names_the_saver(self):
        shared = listed("user::rw-, user:ME:rw-, group::---, mask::rw-, other::---")
        for changes, rights in [({}, "rw-"), ({"user:4321": "---", "user:4322": "r--"}, "rw-"),
                                ({"user:": "r--", "user:4321": "rw-"}, "r--"), ({"user:": "rwx"}, "rwx")]:
            with self.subTest(changes):
                self.create(Access(COLLEAGUE, MY_GROUP, shared | changes))
                self.assert_saved(Access(ME, MY_GROUP, shared | changes | {"user:4321": rights}))

    def test_no_entry_is_added_if_the_list_doesnt_name_the_saver(self):
        for entries in [unlisted(0o660),
                        listed("user::rw-, user:4322:rw-, group::rw-, mask::rw-, other::---"),
                        listed(f"user::rw-, group::---, group:{MY_GROUP}:rw-, mask::rw-, other::---")]:
            with self.subTest(entries):
                self.create(Access(COLLEAGUE, MY_GROUP, entries))
                self.assert_saved(Access(ME, MY_GROUP, entries))

    def test_an_owner_who_had_less_than_others_may_have_more_once_a_colleague_has_saved(self):
        for mode in [0o460, 0o060]:
            with self.subTest(oct(mode)):
                self.create(Access(COLLEAGUE, MY_GROUP, unlisted(mode)))
                self.assertNotIn("w", rights_of(access_to(self.archive), COLLEAGUE, [MY_GROUP]))
                self.assert_saved(Access(ME, MY_GROUP, unlisted(mode)))
                self.assertIn("rw", rights_of(access_to(self.archive), COLLEAGUE, [MY_GROUP]))

    def test_no_entry_is_added_if_the_owner_stays(self):
        shared = listed("user::rw-, user:ME:rw-, group::---, mask::rw-, other::---")
        for owner, is_privileged in [(ME, False), (COLLEAGUE, True)]:
            self.create(Access(owner, MY_GROUP, shared))
            self.assert_saved(Access(owner, MY_GROUP, shared), is_privileged)

    def test_a_save_is_refused_if_the_mask_would_cancel_the_former_owners_entry(self):
        os.chown(self.folder, ME, THEIR_GROUP)
        self.folder.chmod(0o2777)
        masked = listed("user::rw-, user:ME:rw-, group::rw-, mask::---, other::rw-")
        self.create(Access(COLLEAGUE, THEIR_GROUP, masked))
        self.assert_refused(MASK_IS_NARROW)

    def test_an_outsider_may_save_if_the_group_has_the_same_rights_as_everyone(self):
        for rights in ["r--", "---"]:
            with self.subTest(rights):
                entries = listed(f"user::rw-, user:ME:rw-, group::{rights}, mask::rw-, other::{rights}")
                self.create(Access(COLLEAGUE, THEIR_GROUP, entries))
                self.assert_saved(Access(ME, MY_GROUP, entries | {"user:4321": "rw-"}))

    def test_an_outsider_is_refused_if_a_group_that_is_shut_out_would_get_in(self):
        entries = listed("user::rw-, user:ME:rw-, group::---, mask::rw-, other::rw-")
        self.create(Access(COLLEAGUE, THEIR_GROUP, entries))
        self.assert_refused(RIGHTS_WOULD_CHANGE)

    def test_an_outsider_is_refused_if_a_named_group_has_less_than_the_archives(self):
        # Someone who's in that group and in mine would get in.
        entries = listed("user::rw-, user:ME:rw-, group::r--, group:5002:---, mask::rw-, other::r--")
        self.create(Access(COLLEAGUE, THEIR_GROUP, entries))
        self.assert_refused(RIGHTS_WOULD_CHANGE)

    def test_an_outsider_is_refused_if_the_group_would_lose_its_rights(self):
        for access in [Access(ME, THEIR_GROUP, unlisted(0o660)),
                       Access(COLLEAGUE, THEIR_GROUP,
                              listed("user::rw-, user:ME:rw-, group::rw-, mask::rw-, other::r--"))]:
            self.create(access)
            self.assert_refused(GROUP_WOULD_LOSE)

    def test_a_refusal_in_a_sticky_folder_says_why(self):
        os.chown(self.folder, COLLEAGUE, MY_GROUP)
        self.folder.chmod(0o3775)
        self.create(Access(COLLEAGUE, MY_GROUP, unlisted(0o664)))
        self.assert_refused(FOLDER_IS_STICKY)

    def test_either_owner_or_root_can_save_in_a_sticky_folder(self):
        for folder_owner, owner, is_privileged in [(COLLEAGUE, ME, False), (ME, COLLEAGUE, False),
                                                   (COLLEAGUE, COLLEAGUE, True)]:
            os.chown(self.folder, folder_owner, MY_GROUP)
            self.folder.chmod(0o3775)
            self.create(Access(owner, MY_GROUP, unlisted(0o664)))
            new_owner = owner if is_privileged else ME
            self.assert_saved(Access(new_owner, MY_GROUP, unlisted(0o664)), is_privileged)

    def test_stickiness_isnt_blamed_for_another_failure(self):
        for folder_owner, mode, owner in [(COLLEAGUE, 0o2775, COLLEAGUE), (ME, 0o3775, COLLEAGUE),
                                          (COLLEAGUE, 0o3775, ME)]:
            os.chown(self.folder, folder_owner, MY_GROUP)
            self.folder.chmod(mode)
            self.create(Access(owner, MY_GROUP, unlisted(0o664)))
            with mock.patch("os.replace", side_effect=OSError(errno.EPERM, "it's locked")):
                with privileges(False), self.assertRaisesRegex(PermissionError, "it's locked"):
                    inscriptions.put(self.archive, "b", "B1")


class DrawnCases(AccessListTest):
    def cases(self, count):
        """Sets up each case in turn. They're the same on every run of a test."""
        draw = random.Random(self._testMethodName)
        for _ in range(count):
            case = draw_case(draw)
            os.chown(self.folder, case.folder_owner, case.folder_group)
            self.folder.chmod(0o3777 if case.is_sticky else 0o2777)
            os.setxattr(self.folder, DEFAULT_LIST, packed(case.default_list or {}))
            os.umask(case.umask)
            self.create(case.access)
            yield case

    def is_saved(self, case):
        with privileges(case.is_privileged), contextlib.suppress(inscriptions.ArchiveError, OSError):
            inscriptions.put(self.archive, "b", "B1")
            return True
        return False

    def test_the_model_gives_me_the_rights_that_linux_does(self):
        for case in self.cases(3000):
            opened = set()
            for wanted, flags in {"r": os.O_RDONLY, "w": os.O_WRONLY, "rw": os.O_RDWR}.items():
                with privileges(False), contextlib.suppress(PermissionError):
                    os.close(os.open(self.archive, flags))
                    opened.add(wanted)
            self.assertEqual(rights_of(case.access, ME, [MY_GROUP]) & TO_OPEN, opened, case)

    def test_a_save_changes_nobody_elses_rights(self):
        for case in self.cases(3000):
            self.is_saved(case)
            self.assertEqual(whose_rights_differ(case.access, access_to(self.archive)), [], case)

    def test_a_save_by_someone_in_the_list_leaves_the_former_owners_rights_as_they_were(self):
        for case in self.cases(3000):
            if f"user:{ME}" in case.access.entries and self.is_saved(case):
                before, after = case.access, access_to(self.archive)
                with self.subTest(case):
                    for groups in MEMBERSHIPS:
                        self.assertEqual(rights_of(after, before.owner, groups) & TO_OPEN,
                                         rights_of(before, before.owner, groups) & TO_OPEN)

    def test_nobody_may_ever_do_more_to_the_draft_than_to_the_archive(self):
        states = []

        def watch():
            for draft in self.folder.glob("*.draft"):
                if (state := access_to(draft)) not in states:
                    states.append(state)

        for case in self.cases(2000):
            states.clear()
            with self.subTest(case):
                with at_each_system_call(after=watch):
                    is_saved = self.is_saved(case)
                self.assertTrue(states or not is_saved, "the draft wasn't seen")
                for state in states:
                    self.assertEqual(who_gains(case.access, state), [], state)

    def test_the_contents_keep_their_own_access_whenever_another_file_takes_their_place(self):
        decoy = self.folder / "decoy.json"
        open_to_all = listed("user::rw-, user:4322:rw-, group::rw-, mask::rw-, other::rw-")

        def swap():
            if next(steps) == step:
                decoy.replace(self.archive)

        for case in self.cases(100):
            self.folder.chmod(0o2777)  # In a sticky folder, a stranger couldn't make the swap.
            for step in itertools.count():
                self.create(case.access)
                decoy.write_text("{}")
                give(decoy, Access(STRANGER, MY_GROUP, open_to_all))
                steps = itertools.count()
                with at_each_system_call(after=swap):
                    self.is_saved(case)
                if "a" in inscriptions.load(self.archive):
                    self.assertEqual(who_gains(case.access, access_to(self.archive)), [], (step, case))
                if decoy.exists():
                    break

    def test_each_refusal_gives_a_reason_that_is_true(self):
        for case in self.cases(3000):
            try:
                with privileges(case.is_privileged):
                    inscriptions.put(self.archive, "b", "B1")
            except (inscriptions.ArchiveError, OSError) as refusal:
                with self.subTest(case):
                    self.assertIn(str(refusal), list(true_reasons(case, self.archive)))

    def test_just_the_right_saves_go_through_and_each_leaves_the_right_access(self):
        for case in self.cases(3000):
            expected = access_after(case)
            with self.subTest(case):
                self.assertEqual(self.is_saved(case), expected is not None)
                self.assert_holds(AFTER if expected else BEFORE, expected or case.access)


if not CAN_SET_UP_ANY_ACCESS:
    Path(os.environ.get("SKIP_FILE", "/dev/stderr")).write_text(
        "some of its tests ran, but most need root, setpriv and access lists\n")
unittest.main()
