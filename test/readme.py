#!/usr/bin/env python3
"""Runs README.md's first booklet as it's shown, and checks that it prints what README.md says."""
import os
import re
import subprocess
from pathlib import Path

readme = (Path(__file__).parent.parent / "README.md").read_text(encoding="utf-8")
[commands] = re.findall(r"(?s)```sh\n(.*?)```", readme)
[shown] = re.findall(r"(?s)```text\n(.*?)```", readme)

Path("tmp").mkdir(exist_ok=True)
Path("tmp/main").symlink_to(os.environ["PROGRAM"])
run = subprocess.run(["sh", "-ec", commands], capture_output=True, text=True)
assert (run.returncode, run.stdout, run.stderr) == (0, shown, ""), run
