"""Stores the mission's inscriptions, and reads their codes as flat lists of signs.

An archive is a JSON object that maps each inscription's name to its code. Codes are stored as they
were typed, whether or not they make sense.

    python3 inscriptions.py put ARCHIVE NAME CODE [--replace]
    python3 inscriptions.py signs ARCHIVE NAME

This is all one file, so that it can be copied, run or imported by itself. Reading comes first,
and then storing, permissions and the command.
"""

import argparse
import collections
import contextlib
import errno
import json
import os
import re
import stat
import struct
import sys
import unicodedata


class ArchiveError(Exception):
    """The archive or an entry that was meant for it isn't valid, or a save is refused."""


# ## Reading

def read_signs(code):
    """Returns a code's sign numbers in the order they were typed, without grouping or damage."""
    return re.findall(r"[A-Za-z0-9]+", code)


def may_be_printable(character):
    """Whether this Python can print a character, or a later one with a newer Unicode might."""
    point = ord(character)
    is_reserved = 0xFDD0 <= point <= 0xFDEF or (point & 0xFFFF) >= 0xFFFE
    return character.isprintable() or (unicodedata.category(character) == "Cn" and not is_reserved)


def check_entry(name, code, is_printable):
    if not name or not all(map(is_printable, name)):
        raise ArchiveError(f"the name {name!a} is empty or can't be printed")
    if not isinstance(code, str) or re.search("[\ud800-\udfff]", code):
        raise ArchiveError(f"the code of {name} isn't text")


def without_repeats(pairs):
    """Builds a JSON object. By itself, json would silently keep only the last of two equal names."""
    entries = {}
    for name, code in pairs:
        if name in entries:
            raise ArchiveError(f"the name {name!a} is used twice")
        entries[name] = code
    return entries


def decode(contents):
    """Returns the codes in an archive's bytes, by name, in the order they were first stored."""
    try:
        entries = json.loads(contents.decode("utf-8-sig"), object_pairs_hook=without_repeats)
    except (ValueError, RecursionError) as error:
        raise ArchiveError(f"it isn't JSON: {error}") from error
    if not isinstance(entries, dict):
        raise ArchiveError("it isn't a JSON object of names and codes")
    for name, code in entries.items():
        check_entry(name, code, may_be_printable)
    return entries


def load(path):
    with open(path, "rb") as file:
        return decode(file.read())


# ## Storing

def load_to_replace(path):
    """Returns the codes and Access of an archive that's about to be replaced. A missing one has none.

    Both come from one open file, since someone else could put another in the place of its name.
    """
    try:
        # Replacing a file takes no right to write it, so that right is asked for here.
        # A link is left here only if realpath hid a failure, and it mustn't be replaced.
        descriptor = os.open(path, os.O_RDWR | os.O_NOFOLLOW)
    except FileNotFoundError:
        return {}, None
    with open(descriptor, "rb") as file:
        return decode(file.read()), read_access(descriptor)


def move_into_place(draft_path, path):
    try:
        os.replace(draft_path, path)
    except PermissionError as error:
        # This isn't asked beforehand, since only the system knows whose privileges overrule it.
        folder = os.stat(os.path.dirname(path))
        if error.errno == errno.EPERM and folder.st_mode & stat.S_ISVTX:
            if os.geteuid() not in (folder.st_uid, os.stat(path).st_uid):
                raise ArchiveError("its folder is sticky, so only the archive's owner or the folder's "
                                   "can save there") from error
        raise


def save(path, entries, access):
    """Writes a draft, and then puts it in the archive's place. A new archive's access is None."""
    draft_path = f"{path}.{os.urandom(8).hex()}.draft"

    # Whoever opens a file can go on using it, so the draft of an archive starts shut to everyone.
    mode = 0o000 if access else 0o666
    file = open(draft_path, "x", encoding="utf-8", opener=lambda name, flags: os.open(name, flags, mode))
    try:
        with file:
            if access:
                owner, group = try_to_give_away(file.fileno(), access.owner, access.group)
                check_may_change_hands(access, owner, group)
                set_rights(file.fileno(), access.mode, rules_for_owner(access, owner))
            file.write(json.dumps(entries, indent=2, ensure_ascii=False) + "\n")
            file.flush()
            os.fsync(file.fileno())
        move_into_place(draft_path, path)
    except BaseException:
        with contextlib.suppress(FileNotFoundError):
            os.remove(draft_path)
        raise


def spellings_of(name, entries):
    """Returns the stored names that are canonically equivalent to this one."""
    decomposed = unicodedata.normalize("NFD", name)
    return [stored for stored in entries if unicodedata.normalize("NFD", stored) == decomposed]


def check_may_store(entries, name, code, replace):
    if name in entries:
        if entries[name] != code and not replace:
            raise ArchiveError(f"{name} already has a different code, so --replace is needed")
    elif spellings := spellings_of(name, entries):
        raise ArchiveError("that name is stored in another Unicode spelling, which you can copy:\n"
                           + "\n".join(spellings))


def put(path, name, code, replace=False):
    """Stores a code, and creates the archive if it's missing.

    A different code that has this name is kept, and the new one refused, unless `replace` is true.
    A new spelling of a stored name is always refused.

    Writers take turns, and a reader sees either the whole old archive or the whole new one.
    """
    import fcntl  # Only Unix has it, and reading doesn't need it.

    check_entry(name, code, str.isprintable)  # Stricter than reading, so any Python can read it.
    path = os.path.realpath(path)
    folder = os.open(os.path.dirname(path), os.O_RDONLY)
    try:
        # The lock is on the folder, since the file itself is about to be replaced.
        fcntl.flock(folder, fcntl.LOCK_EX)
        entries, access = load_to_replace(path)
        check_may_store(entries, name, code, replace)
        save(path, {**entries, name: code}, access)
        os.fsync(folder)
    finally:
        os.close(folder)


# ## Permissions: what a save may change
# These only work things out, and touch no file. Rights are bits, as in one digit of a mode.

NAMED_USER, OWN_GROUP, NAMED_GROUP = 0x02, 0x04, 0x08
READ_AND_WRITE = 0o6

# One entry of an access list. `who` is the id of the user or the group, if the tag is for a named one.
Rule = collections.namedtuple("Rule", "tag rights who")


class Access(collections.namedtuple("Access", "owner group mode rules")):
    """Who may use a file. It has no rules unless it has an access list."""

    @property
    def owner_rights(self):
        return (self.mode >> 6) & 0o7

    @property
    def mask(self):
        """The most that a group or a named user may have. With no list, it's the group's rights."""
        return (self.mode >> 3) & 0o7

    @property
    def other_rights(self):
        return self.mode & 0o7

    def names_user(self, user):
        return any(rule.tag == NAMED_USER and rule.who == user for rule in self.rules)

    def group_rights(self):
        """Returns the rights of the file's own group, and each named group's by id, after the mask."""
        rules = self.rules if self.mask else []  # Linux ignores a list whose mask is empty.
        own = next((rule.rights & self.mask for rule in rules if rule.tag == OWN_GROUP), self.mask)
        return own, {rule.who: rule.rights & self.mask for rule in rules if rule.tag == NAMED_GROUP}


def includes(rights, wanted):
    return rights & wanted == wanted


def group_may_change(access, new_group):
    """Whether everyone would keep their rights, whichever groups they're in.

    The group's own rights pass from one set of people to another, so they have to matter to neither.
    """
    own, named = access.group_rights()

    # Someone in a named group gets its rights in place of everyone else's, even if they're less.
    if own == access.other_rights and all(includes(rights, own) for rights in named.values()):
        return True

    # Or else the list has to name both groups, with at least those rights.
    return all(group in named and includes(named[group], own) for group in (access.group, new_group))


def why_group_must_stay(access):
    own, named = access.group_rights()
    if not includes(named.get(access.group, access.other_rights), own):
        return "its group would lose its rights, since a new copy can't be given to it"
    return "someone's rights to it would change, since a new copy can't be given to its group"


def former_owner_gets_a_rule(access, new_owner):
    return new_owner != access.owner and access.names_user(new_owner)


def check_may_change_hands(access, new_owner, new_group):
    """Refuses a save that can't keep people's rights, if the new copy has this owner and group."""
    if new_group != access.group and not group_may_change(access, new_group):
        raise ArchiveError(why_group_must_stay(access))
    if former_owner_gets_a_rule(access, new_owner) and not includes(access.mask, READ_AND_WRITE):
        raise ArchiveError("its owner's rights can't be kept, since the mask of its access list "
                           "doesn't allow reading and writing")


def rules_for_owner(access, new_owner):
    """Returns the rules for a new copy that has this owner."""
    if not former_owner_gets_a_rule(access, new_owner):
        return access.rules
    rules = [rule for rule in access.rules if (rule.tag, rule.who) != (NAMED_USER, access.owner)]
    rules.append(Rule(NAMED_USER, access.owner_rights, access.owner))
    return sorted(rules, key=lambda rule: (rule.tag, rule.who))  # Linux keeps them in this order.


# ## Permissions: reading and setting them
# These take a descriptor, since someone else could put a link in the place of a file's name.

# Linux keeps a file's access list in an extended attribute, as a header and then its rules.
HAS_ACCESS_LISTS = hasattr(os, "getxattr")
ACCESS_LIST = "system.posix_acl_access"
LIST_HEADER = struct.pack("<I", 2)
PACKED_RULE = struct.Struct("<HHI")


@contextlib.contextmanager
def suppress_missing_list():
    """Ignores the error that a file has no access list, or that its disk keeps none."""
    try:
        yield
    except OSError as error:
        if error.errno not in (errno.ENODATA, errno.ENOTSUP):
            raise


def read_access(descriptor):
    status, rules = os.stat(descriptor), []
    if HAS_ACCESS_LISTS:
        with suppress_missing_list():
            packed = os.getxattr(descriptor, ACCESS_LIST)[len(LIST_HEADER):]
            rules = [Rule(*fields) for fields in PACKED_RULE.iter_unpack(packed)]
    return Access(status.st_uid, status.st_gid, stat.S_IMODE(status.st_mode), rules)


def try_to_give_away(descriptor, owner, group):
    """Returns the owner and the group that the file ends up with."""
    with contextlib.suppress(OSError):  # Not every writer may, and some disks have no owners.
        os.chown(descriptor, -1, group)
        os.chown(descriptor, owner, -1)
    status = os.stat(descriptor)
    return status.st_uid, status.st_gid


def set_rights(descriptor, mode, rules):
    if rules:
        packed = b"".join(PACKED_RULE.pack(*rule) for rule in rules)
        os.setxattr(descriptor, ACCESS_LIST, LIST_HEADER + packed)
    elif HAS_ACCESS_LISTS:
        with suppress_missing_list():
            os.removexattr(descriptor, ACCESS_LIST)  # A new file gets its folder's default list.

    # This comes last, since with any other list the same mode would let other people in.
    os.chmod(descriptor, mode)


# ## The command

def main():
    parser = argparse.ArgumentParser(description="Stores inscriptions, and lists their signs.")
    commands = parser.add_subparsers(dest="command", required=True)
    put_command = commands.add_parser("put", help="store an inscription")
    signs_command = commands.add_parser("signs", help="print an inscription's signs")
    for command in (put_command, signs_command):
        command.add_argument("archive")
        command.add_argument("name")
    put_command.add_argument("code")
    put_command.add_argument("--replace", action="store_true",
                             help="replace the code that's stored under this name, if there is one")
    options = parser.parse_args()

    try:
        if options.command == "put":
            put(options.archive, options.name, options.code, replace=options.replace)
            return
        entries = load(options.archive)
        if options.name not in entries:
            raise ArchiveError(f"there's no inscription named {options.name}")
        print(*read_signs(entries[options.name]))
    except (ArchiveError, OSError) as error:
        sys.exit(f"{options.archive}: {error}")


if __name__ == "__main__":
    main()
