#!/usr/bin/env python3
# Runs the examples in README.md on the built program, and expects just what the page shows.
import os
import pathlib
import re
import subprocess

README = (pathlib.Path(__file__).resolve().parent.parent / "README.md").read_text()

os.mkdir("tmp")
for name, scene in re.findall(r"Save this one as (\S+):\n\n```\n(.*?)```", README, re.DOTALL):
    pathlib.Path(name).write_text(scene)

examples = re.findall(r"```\n\$ tmp/melt (.*?)\n(.*?)```", README, re.DOTALL)
assert len(examples) == 2
for arguments, shown in examples:
    command = [os.environ["PROGRAM"], *arguments.split()]
    printed = subprocess.run(command, check=True, capture_output=True, text=True).stdout
    assert printed == shown, printed
