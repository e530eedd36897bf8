#!/usr/bin/env python3
"""Follows README.md's example from an empty folder: runs its commands and saves its files.

Run it from the package's top. It takes over a minute with a cold cache, since `stet add` proves
the package.
"""

import os
import re
import shlex
import subprocess
import tempfile

with open("README.md", encoding="utf-8") as file:
    blocks = re.findall(r"^```(sh|stet)\n(.*?)^```$", file.read(), re.DOTALL | re.MULTILINE)

with tempfile.TemporaryDirectory() as program:
    for language, text in blocks:
        if language == "stet":
            path = text.splitlines()[0].removeprefix("// ")
            with open(os.path.join(program, path), "w", encoding="utf-8") as file:
                file.write(text)
        else:
            commands = text.replace("PATH/TO/THIS/PACKAGE", shlex.quote(os.getcwd()))
            ran = subprocess.run(
                ["sh", "-ec", commands], cwd=program, capture_output=True, text=True
            )
            assert ran.returncode == 0, ran

    assert re.search(r"\b2 tests passed", ran.stdout + ran.stderr), ran
