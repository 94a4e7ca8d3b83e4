#!/usr/bin/env python3
"""Probes a book with a copy of the built program, whose old function has been made to fail."""
import json
import os
import pathlib
import shutil
import subprocess

NAMES = ["elm", "fir", "gum"]

program = pathlib.Path(os.environ["PROGRAM"])
shutil.copy(program, program.name)
shutil.copytree(f"{program}.foreign", f"{program.name}.foreign", symlinks=True)
[old_function] = pathlib.Path(f"{program.name}.foreign").rglob("margin_call.py")
shutil.rmtree(old_function.parent / "__pycache__", ignore_errors=True)
sound_source = old_function.read_text()


def agreement(name):
    return {
        "name": name,
        "currency": "GBP",
        "exposure": 5,
        "a": {"name": "Alder"},
        "b": {"name": name.title()},
        "steps": [{"step": "collateral", "a": {"cash": 0}, "b": {"cash": 0}}],
    }


pathlib.Path("book.json").write_text(json.dumps([agreement(name) for name in NAMES]))


def probe(added_source):
    old_function.write_text(f"import os, sys\n{sound_source}\n{added_source}\n")
    return subprocess.run([f"./{program.name}", "probe", "book.json"], capture_output=True, text=True)


def failing_at(answer, statement):
    """Returns code that runs the statement in place of one answer, counting from zero."""
    return f"""
sound_call, answers = margin_call, iter(range(10**9))
def margin_call(*figures):
    if next(answers) == {answer}:
        {statement}
    return sound_call(*figures)
"""


# Each agreement's report is one line, as in "elm (GBP): no dispute in 24 probes", and a blank one.
sound = probe("")
assert (sound.returncode, sound.stderr) == (0, ""), sound
reports = [f"{line}\n\n" for line in sound.stdout.splitlines() if line]
answers_each = int(reports[0].split()[-2])
assert reports == [f"{name} (GBP): no dispute in {answers_each} probes\n\n" for name in NAMES]


def check_stops_at(at, added_source):
    """Checks that the earlier reports are printed, and that this agreement is named instead."""
    done = probe(added_source)
    assert (done.returncode, done.stdout) == (3, "".join(reports[:at])), (added_source, done)
    messages = done.stderr.splitlines()
    assert messages[-1].startswith(f'collateral: "{NAMES[at]}": the old function'), (added_source, done)
    return messages


for statement in ["os.kill(os.getpid(), 9)", "sys.exit(1)", "return None"]:
    check_stops_at(1, failing_at(answers_each, statement))
