"""Answers the port in old_reader.stet with the mission's Python module."""

import inscriptions
from stet import BadArchive, Entry


def entries(archive: bytes) -> list[Entry]:
    try:
        return [Entry(name, code) for name, code in inscriptions.decode(archive).items()]
    except inscriptions.ArchiveError as error:
        raise BadArchive(str(error)) from error


def flat_signs(code: str) -> list[str]:
    return inscriptions.read_signs(code)
