"""Stores the mission's inscriptions, and reads their codes as flat lists of signs.

An archive is a JSON object that maps each inscription's name to its code. Codes are stored as they
were typed, whether or not they make sense.

    python3 inscriptions.py put ARCHIVE NAME CODE [--replace]
    python3 inscriptions.py signs ARCHIVE NAME
"""

import argparse
import collections
import contextlib
import errno
import json
import os
import re
import stat
import struct
import sys
import unicodedata

# Linux keeps a file's access list as a header and then its rules, each with a tag, rights and an id.
HAS_ACCESS_LISTS = hasattr(os, "getxattr")
ACCESS_LIST = "system.posix_acl_access"
LIST_HEADER = struct.pack("<I", 2)
RULE = struct.Struct("<HHI")
NAMED_USER, OWN_GROUP, NAMED_GROUP = 0x02, 0x04, 0x08
READ_AND_WRITE = 0o6

# Who may use a file. It has no rules unless it has an access list. With one, the mode's bits for the
# group are the list's mask, which limits the rules for groups and named users.
Access = collections.namedtuple("Access", "owner group mode rules")


class ArchiveError(Exception):
    """The archive or an entry that was meant for it isn't valid, or a save is refused."""


def read_signs(code):
    """Returns a code's sign numbers in the order they were typed, without grouping or damage."""
    return re.findall(r"[A-Za-z0-9]+", code)


def may_be_printable(character):
    """Whether this Python can print a character, or a later one with a newer Unicode might."""
    point = ord(character)
    is_reserved = 0xFDD0 <= point <= 0xFDEF or (point & 0xFFFF) >= 0xFFFE
    return character.isprintable() or (unicodedata.category(character) == "Cn" and not is_reserved)


def check_entry(name, code, is_printable):
    if not name or not all(map(is_printable, name)):
        raise ArchiveError(f"the name {name!a} is empty or can't be printed")
    if not isinstance(code, str) or re.search("[\ud800-\udfff]", code):
        raise ArchiveError(f"the code of {name} isn't text")


def without_repeats(pairs):
    """Builds a JSON object. By itself, json would silently keep only the last of two equal names."""
    entries = {}
    for name, code in pairs:
        if name in entries:
            raise ArchiveError(f"the name {name!a} is used twice")
        entries[name] = code
    return entries


def decode(contents):
    """Returns the codes in an archive's bytes, by name, in the order they were first stored."""
    try:
        entries = json.loads(contents.decode("utf-8-sig"), object_pairs_hook=without_repeats)
    except (ValueError, RecursionError) as error:
        raise ArchiveError(f"it isn't JSON: {error}") from error
    if not isinstance(entries, dict):
        raise ArchiveError("it isn't a JSON object of names and codes")
    for name, code in entries.items():
        check_entry(name, code, may_be_printable)
    return entries


def load(path):
    with open(path, "rb") as file:
        return decode(file.read())


@contextlib.contextmanager
def if_it_has_a_list():
    """Lets it pass if a file has no access list, or its disk keeps none."""
    try:
        yield
    except OSError as error:
        if error.errno not in (errno.ENODATA, errno.ENOTSUP):
            raise


def access_to(descriptor):
    status, rules = os.stat(descriptor), []
    if HAS_ACCESS_LISTS:
        with if_it_has_a_list():
            rules = list(RULE.iter_unpack(os.getxattr(descriptor, ACCESS_LIST)[len(LIST_HEADER):]))
    return Access(status.st_uid, status.st_gid, stat.S_IMODE(status.st_mode), rules)


def load_to_replace(path):
    """Returns the codes and Access of an archive that's about to be replaced. A missing one has none.

    Both come from one open file, since someone else could put another in the place of its name.
    """
    try:
        # Replacing a file takes no right to write it, so that right is asked for here.
        # A link is left here only if realpath hid a failure, and it mustn't be replaced.
        descriptor = os.open(path, os.O_RDWR | os.O_NOFOLLOW)
    except FileNotFoundError:
        return {}, None
    with open(descriptor, "rb") as file:
        return decode(file.read()), access_to(descriptor)


def check_group_may_change(archive, new_group):
    """Refuses unless everyone would keep their rights, whichever groups they're in."""
    mask, everyone = (archive.mode >> 3) & 0o7, archive.mode & 0o7
    rules = archive.rules if mask else []  # Linux ignores a list whose mask is empty.
    own = next((rights & mask for tag, rights, _ in rules if tag == OWN_GROUP), mask)
    named = {who: rights & mask for tag, rights, who in rules if tag == NAMED_GROUP}

    if own & ~named.get(archive.group, everyone):
        raise ArchiveError("its group would lose its rights, since a new copy can't be given to it")

    # The group's own rights pass from one set of people to another, so they have to matter to neither.
    # Someone in a named group gets its rights in place of everyone's, even if they're less.
    if archive.group in named and new_group in named:
        matters = own & ~named[new_group]
    else:
        matters = own != everyone or any(own & ~rights for rights in named.values())
    if matters:
        raise ArchiveError("someone's rights to it would change, since a new copy can't be given to "
                           "its group")


def rules_for_new_owner(archive, new_owner):
    """Returns the archive's rules, with one for its former owner if they name the new one."""
    if new_owner not in (who for tag, _, who in archive.rules if tag == NAMED_USER):
        return archive.rules
    if (archive.mode >> 3) & READ_AND_WRITE != READ_AND_WRITE:
        raise ArchiveError("its owner's rights can't be kept, since the mask of its access list "
                           "doesn't allow reading and writing")

    rules = [(tag, rights, who) for tag, rights, who in archive.rules
             if (tag, who) != (NAMED_USER, archive.owner)]
    rules.append((NAMED_USER, (archive.mode >> 6) & 0o7, archive.owner))
    return sorted(rules, key=lambda rule: (rule[0], rule[2]))  # They're kept by tag, and then by id.


def copy_access(archive, draft):
    """Gives a draft the archive's Access, including its owner if root is saving.

    The draft is a descriptor, since someone else could put a link in the place of its name.
    """
    with contextlib.suppress(OSError):  # Not every writer may, and some disks have no owners.
        os.chown(draft, -1, archive.group)
        os.chown(draft, archive.owner, -1)

    status = os.stat(draft)
    if status.st_gid != archive.group:
        check_group_may_change(archive, status.st_gid)

    rules = archive.rules
    if status.st_uid != archive.owner:
        rules = rules_for_new_owner(archive, status.st_uid)

    if rules:
        os.setxattr(draft, ACCESS_LIST, LIST_HEADER + b"".join(RULE.pack(*rule) for rule in rules))
    elif HAS_ACCESS_LISTS:
        with if_it_has_a_list():
            os.removexattr(draft, ACCESS_LIST)  # A new file gets its folder's default list.

    # This comes last, since with any other list the same mode would let other people in.
    os.chmod(draft, archive.mode)


def move_into_place(draft, path):
    try:
        os.replace(draft, path)
    except PermissionError as error:
        # This isn't asked beforehand, since only the system knows whose privileges overrule it.
        folder = os.stat(os.path.dirname(path))
        if error.errno == errno.EPERM and folder.st_mode & stat.S_ISVTX:
            if os.geteuid() not in (folder.st_uid, os.stat(path).st_uid):
                raise ArchiveError("its folder is sticky, so only the archive's owner or the folder's "
                                   "can save there") from error
        raise


def save(path, entries, access):
    """Writes a draft, and then puts it in the archive's place. A new archive's access is None."""
    draft = f"{path}.{os.urandom(8).hex()}.draft"

    # Whoever opens a file can go on using it, so the draft of an archive starts shut to everyone.
    mode = 0o000 if access else 0o666
    file = open(draft, "x", encoding="utf-8", opener=lambda name, flags: os.open(name, flags, mode))
    try:
        with file:
            if access:
                copy_access(access, file.fileno())
            file.write(json.dumps(entries, indent=2, ensure_ascii=False) + "\n")
            file.flush()
            os.fsync(file.fileno())
        move_into_place(draft, path)
    except BaseException:
        with contextlib.suppress(FileNotFoundError):
            os.remove(draft)
        raise


def spellings_of(name, entries):
    """Returns the stored names that are canonically equivalent to this one."""
    decomposed = unicodedata.normalize("NFD", name)
    return [stored for stored in entries if unicodedata.normalize("NFD", stored) == decomposed]


def check_may_store(entries, name, code, replace):
    if name in entries:
        if entries[name] != code and not replace:
            raise ArchiveError(f"{name} already has a different code, so --replace is needed")
    elif spellings := spellings_of(name, entries):
        raise ArchiveError("that name is stored in another Unicode spelling, which you can copy:\n"
                           + "\n".join(spellings))


def put(path, name, code, replace=False):
    """Stores a code, and creates the archive if it's missing.

    A different code that has this name is kept, and the new one refused, unless `replace` is true.
    A new spelling of a stored name is always refused.

    Writers take turns, and a reader sees either the whole old archive or the whole new one.
    """
    import fcntl  # Only Unix has it, and reading doesn't need it.

    check_entry(name, code, str.isprintable)  # Stricter than reading, so any Python can read it.
    path = os.path.realpath(path)
    folder = os.open(os.path.dirname(path), os.O_RDONLY)
    try:
        # The lock is on the folder, since the file itself is about to be replaced.
        fcntl.flock(folder, fcntl.LOCK_EX)
        entries, access = load_to_replace(path)
        check_may_store(entries, name, code, replace)
        save(path, {**entries, name: code}, access)
        os.fsync(folder)
    finally:
        os.close(folder)


def main():
    parser = argparse.ArgumentParser(description="Stores inscriptions, and lists their signs.")
    commands = parser.add_subparsers(dest="command", required=True)
    put_command = commands.add_parser("put", help="store an inscription")
    signs_command = commands.add_parser("signs", help="print an inscription's signs")
    for command in (put_command, signs_command):
        command.add_argument("archive")
        command.add_argument("name")
    put_command.add_argument("code")
    put_command.add_argument("--replace", action="store_true",
                             help="replace the code that's stored under this name, if there is one")
    options = parser.parse_args()

    try:
        if options.command == "put":
            put(options.archive, options.name, options.code, replace=options.replace)
            return
        entries = load(options.archive)
        if options.name not in entries:
            raise ArchiveError(f"there's no inscription named {options.name}")
        print(*read_signs(entries[options.name]))
    except (ArchiveError, OSError) as error:
        sys.exit(f"{options.archive}: {error}")


if __name__ == "__main__":
    main()
