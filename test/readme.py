#!/usr/bin/env python3
"""Runs each `sh` block of README.md with $PROGRAM, and looks for the `text` block that follows."""
import os
import re
import subprocess
from pathlib import Path

if __name__ == "__main__":
    readme = (Path(__file__).resolve().parent.parent / "README.md").read_text(encoding="utf-8")
    examples = re.findall(r"```sh\n(.*?)```.*?```text\n(.*?)```", readme, re.DOTALL)
    assert len(examples) == readme.count("```sh") > 0

    os.symlink(os.environ["PROGRAM"], "shelve")
    os.environ["PATH"] = os.getcwd() + os.pathsep + os.environ["PATH"]
    for commands, shown in examples:
        run = subprocess.run(["sh", "-ec", commands], capture_output=True, encoding="utf-8")
        assert run.returncode == 0 and not run.stderr, run.stderr
        assert shown in run.stdout, run.stdout
