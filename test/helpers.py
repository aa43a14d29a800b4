"""What the tests of the mission's Python module share."""

import contextlib
import io
import os
import shutil
import subprocess
import sys
import tempfile
import unittest
from pathlib import Path

sys.path.insert(0, str(Path(__file__).resolve().parent.parent / "mission"))
import inscriptions

IS_ROOT = os.geteuid() == 0


class ArchiveTest(unittest.TestCase):
    """Each test gets an empty folder, and the path of an archive in it."""

    def setUp(self):
        self.folder = Path(self.enterContext(tempfile.TemporaryDirectory())).resolve()
        self.archive = self.folder / "tomb.json"
        self.addCleanup(os.umask, os.umask(0o022))

    def command(self, verb, *words):
        return [sys.executable, inscriptions.__file__, verb, self.archive, *words]

    def run_put(self, *words, is_privileged=True):
        """Runs the command. Unless it's privileged, permissions apply to root as they do to anyone."""
        command = self.command("put", *words)
        if IS_ROOT and not is_privileged:
            if not shutil.which("setpriv"):
                self.skipTest("root can't give up its privileges here")
            command = ["setpriv", "--bounding-set=-all", *command]
        return subprocess.run(command, capture_output=True, encoding="utf-8")


@contextlib.contextmanager
def at_each_system_call(before=lambda name: None, after=lambda: None):
    """Acts between the calls to the system, as another process could if it were lucky.

    `before` is given the call's name, and can make it fail by raising. Nothing is seen after that.
    """
    def on_event(_frame, event, function):
        if event in ("c_call", "c_return") and (function.__module__ in ("posix", "fcntl", "io", "_io")
                                                or isinstance(function.__self__, io.IOBase)):
            if event == "c_call":
                before(function.__name__)
            else:
                after()

    sys.setprofile(on_event)
    try:
        yield
    finally:
        sys.setprofile(None)
