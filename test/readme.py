#!/usr/bin/env python3
"""Runs the first session in README.md as it's shown, but for the port."""
import re
import subprocess
from pathlib import Path
from textwrap import dedent

from support.server import PORT, Server

readme = (Path(__file__).parent.parent / "README.md").read_text()
section = readme.split("## A first session\n")[1].split("\n## ")[0]
commands, answers = (dedent(block) for block in re.findall(r"(?:^    .*\n)+", section, re.MULTILINE))

with Server():
    script = commands.replace("/127.0.0.1/7000", f"/127.0.0.1/{PORT}")
    printed = subprocess.run(["bash", "-ec", script], stdout=subprocess.PIPE, text=True, timeout=60, check=True).stdout
    assert printed == answers, printed
