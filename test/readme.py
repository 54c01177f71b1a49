#!/usr/bin/env python3
"""Runs README.md's example as it's shown, apart from the port."""
import pathlib
import re
import subprocess
import sys

from harness import PORT, server

readme = (pathlib.Path(__file__).parent.parent / "README.md").read_text(encoding="utf-8")
client, printed = re.search(r"```python\n(.*?)```.*?```text\n(.*?)```", readme, re.DOTALL).groups()

with server():
    command = [sys.executable, "-c", client.replace("7070", str(PORT))]
    for _ in range(2):  # The second time, the server has the definitions already.
        assert subprocess.check_output(command, text=True, timeout=60) == printed
