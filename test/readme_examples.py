#!/usr/bin/env python3
"""Runs README.md's examples in order against the built server, and checks the answers it shows."""
import json
import os
import pathlib
import re
import subprocess

from harness import TOKEN, running_server

README = pathlib.Path(__file__).resolve().parent.parent / "README.md"
SEPARATOR = "=== end of an example ==="

# Each example is a block that calls `api`, and the fields of its answer that are shown after it.
examples = []
for language, text in re.findall(r"^```(\w+)\n(.*?)^```", README.read_text(), re.M | re.S):
    if language == "json":
        examples[-1]["shown"] = json.loads(text)
    elif text.startswith("api"):
        examples.append({"commands": text, "shown": None})
assert sum(example["shown"] is not None for example in examples) >= 4

script = "".join(f"{example['commands']}echo '{SEPARATOR}'\n" for example in examples)
os.makedirs("tmp", exist_ok=True)  # For a reader, `stet build` has made it.
with running_server():
    run = subprocess.run(
        ["bash", "-e", "-c", script.replace("127.0.0.1:8080", os.environ["URL"])],
        env=os.environ | {"ADMIN_TOKEN": TOKEN},
        capture_output=True,
        text=True,
    )
assert run.returncode == 0, (run.stdout, run.stderr)

for example, printed in zip(examples, run.stdout.split(SEPARATOR)):
    if example["shown"] is not None:
        answer = json.loads(printed)
        assert {field: answer[field] for field in example["shown"]} == example["shown"], answer
