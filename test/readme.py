#!/usr/bin/env python3
"""Follows README.md's example from an empty folder: runs its commands and saves its files."""

import os
import re
import shlex
import shutil
import subprocess
import tempfile

with open("README.md", encoding="utf-8") as file:
    blocks = re.findall(r"^```(sh|stet)\n(.*?)^```$", file.read(), re.DOTALL | re.MULTILINE)

with tempfile.TemporaryDirectory() as folder:
    # The other scripts write to tmp/ while this one runs.
    package = os.path.join(folder, "magnetometer")
    shutil.copytree(".", package, ignore=shutil.ignore_patterns("tmp", ".git"))
    program = os.path.join(folder, "program")
    os.mkdir(program)

    for language, text in blocks:
        if language == "stet":
            path = text.splitlines()[0].removeprefix("// ")
            with open(os.path.join(program, path), "w", encoding="utf-8") as file:
                file.write(text)
        else:
            commands = text.replace("PATH/TO/THIS/PACKAGE", shlex.quote(package))
            ran = subprocess.run(["sh", "-ec", commands], cwd=program, capture_output=True, text=True)
            assert ran.returncode == 0, ran

    assert re.search(r"\b2 tests passed", ran.stdout + ran.stderr), ran
