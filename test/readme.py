#!/usr/bin/env python3
"""Runs README.md's example on the built server, and checks that it ends as README.md says."""
import os
import pathlib
import re
import subprocess

from client import running_server

readme = (pathlib.Path(__file__).resolve().parent.parent / "README.md").read_text(encoding="utf-8")
example, last_line = re.search(r"```sh\n(.*?)```.*?```json\n(.*?)\n```", readme, re.S).groups()

with running_server(REGISTRAR_PASSWORD=re.search(r"REGISTRAR_PASSWORD='(.*?)'", readme)[1]):
    script = example.replace(":8080", ":" + os.environ["PORT"])
    printed = subprocess.check_output(["sh", "-ec", script], stderr=subprocess.STDOUT, text=True, timeout=60)

assert '"error"' not in printed, printed
assert re.sub(r'"issued_at":"[^"]+"', '"issued_at":"…"', printed.splitlines()[-1]) == last_line, printed
