#!/usr/bin/env python3
"""Checks that an importer can't copy a driver, since the two would share sequence numbers."""

import os
import subprocess
import tempfile

PROGRAM = """\
import magnetometer { Magnetometer, PerAxis, Scale, Settings }

fn main() {
  driver = Magnetometer(Settings { scale: PerAxis<Scale>.same(1e-12), jump_limit: 100 })
  drivers = [DRIVERS]
  Console.print("{drivers.size}")
}
"""


def check(drivers):
    os.makedirs("tmp", exist_ok=True)
    with tempfile.TemporaryDirectory(dir="tmp") as folder:
        path = os.path.join(folder, "misuse.stet")
        with open(path, "w") as file:
            file.write(PROGRAM.replace("DRIVERS", drivers))
        return subprocess.run(["stet", "check", path], capture_output=True, text=True)


moved = check("driver")
assert moved.returncode == 0, moved

copied = check("copy driver, driver")
assert copied.returncode == 1 and "unique" in copied.stdout + copied.stderr, copied
