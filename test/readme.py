#!/usr/bin/env python3
"""Checks that the built program, $PROGRAM, prints what README.md's examples show."""
import os
import re
import subprocess

HERE = os.path.dirname(os.path.abspath(__file__))

# The examples run from the project's top, so this folder is made to look like it.
os.symlink(HERE, "test")
os.mkdir("tmp")
os.symlink(os.environ["PROGRAM"], "tmp/roomblend")

with open(os.path.join(HERE, "..", "README.md"), encoding="utf-8") as file:
    examples = re.findall(r"```console\n\$ (.*?)\n(.*?)```", file.read(), re.DOTALL)

assert examples
for command, shown in examples:
    printed = subprocess.run(command, shell=True, check=True, stdout=subprocess.PIPE, text=True)
    assert printed.stdout == shown, (command, printed.stdout)
