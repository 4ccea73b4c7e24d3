#!/usr/bin/env python3
"""Runs README.md's example on the built broker, and expects just what README.md says that it prints."""
import os
import pathlib
import re
import subprocess
import tempfile

readme = (pathlib.Path(__file__).resolve().parent.parent / "README.md").read_text(encoding="utf-8")
script, expected = re.search(r"```bash\n(.*?)```.*?```text\n(.*?)```", readme, re.DOTALL).groups()
script = script.replace("tmp/main", '"$PROGRAM"').replace("7700", os.environ["PORT"])

with tempfile.TemporaryDirectory() as folder:
    printed = subprocess.check_output(
        ["bash", "-c", f"{script}cat <&3 > /dev/null"],  # That waits for the broker to stop.
        env=os.environ | {"TMPDIR": folder},
        encoding="utf-8",
        timeout=60,
    )

assert printed == expected, printed
