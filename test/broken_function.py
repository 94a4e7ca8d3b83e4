#!/usr/bin/env python3
"""Probes a book with a copy of the built program, whose old function has been made to fail."""
import json
import os
import pathlib
import shutil
import subprocess

NAMES = ["elm", "fir", "gum"]

program = pathlib.Path(os.environ["PROGRAM"])
shutil.copy(program, program.name)
shutil.copytree(f"{program}.foreign", f"{program.name}.foreign", symlinks=True)
[old_function] = pathlib.Path(f"{program.name}.foreign").rglob("margin_call.py")
shutil.rmtree(old_function.parent / "__pycache__", ignore_errors=True)
sound_source = old_function.read_text()


def agreement(name):
    return {
        "name": name,
        "currency": "GBP",
        "exposure": 5,
        "a": {"name": "Alder"},
        "b": {"name": name.title()},
        "steps": [{"step": "collateral", "a": {"cash": 0}, "b": {"cash": 0}}],
    }


pathlib.Path("book.json").write_text(json.dumps([agreement(name) for name in NAMES]))


def probe(added_source):
    old_function.write_text(f"import os, signal, sys\n{sound_source}\n{added_source}\n")
    return subprocess.run([f"./{program.name}", "probe", "book.json"], capture_output=True, text=True)


def failing_at(answer, statement):
    """Returns code that runs the statement in place of one answer, counting from zero."""
    return f"""
sound_call, answers = margin_call, iter(range(10**9))
def margin_call(*figures):
    if next(answers) == {answer}:
        {statement}
    return sound_call(*figures)
"""


# Each agreement's report is one line, as in "elm (GBP): no dispute in 24 probes", and a blank one.
sound = probe("")
assert (sound.returncode, sound.stderr) == (0, ""), sound
reports = [f"{line}\n\n" for line in sound.stdout.splitlines() if line]
answers_each = int(reports[0].split()[-2])
assert reports == [f"{name} (GBP): no dispute in {answers_each} probes\n\n" for name in NAMES]


def check_stops_at(at, added_source):
    """Checks that the earlier reports are printed, and that this agreement is named instead."""
    done = probe(added_source)
    assert (done.returncode, done.stdout) == (3, "".join(reports[:at])), (added_source, done)
    messages = done.stderr.splitlines()
    assert messages[-1].startswith(f'collateral: "{NAMES[at]}": the old function'), (added_source, done)
    return messages


# The runtime logs these as a crash, ahead of the program's own message.
CRASHES = ["os.kill(os.getpid(), 9)", "signal.raise_signal(11)", "os.abort()", "os._exit(0)", "os._exit(1)"]
EXITS = ["sys.exit(0)", "sys.exit(1)", "raise KeyboardInterrupt", "raise MemoryError", "1 / 0"]
NOT_AMOUNTS = ["None", "'x'", "[]", "True", "0.5", "float('nan')", "10**40"] + [
    f"Decimal('{text}')" for text in ["NaN", "sNaN", "Infinity", "0.001", "1e16"]
]

# Each failure comes at the first and the last answer of each agreement, and between them.
for statement in CRASHES + EXITS + [f"return {value}" for value in NOT_AMOUNTS]:
    for at in range(len(NAMES)):
        for answer in [0, answers_each // 2, answers_each - 1]:
            messages = check_stops_at(at, failing_at(at * answers_each + answer, statement))
            assert statement in CRASHES or len(messages) == 1, (statement, messages)

# A function that can't be loaded doesn't answer either.
for statement in CRASHES + EXITS + ["def (", "del margin_call"]:
    check_stops_at(0, statement)
