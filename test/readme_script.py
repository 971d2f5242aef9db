#!/usr/bin/env python3
# Runs README.md's script for finding the disputes that need you, on orders that may be saved.
import json
import pathlib
import subprocess
import unicodedata

tests = pathlib.Path(__file__).resolve().parent
readme = (tests.parent / "README.md").read_text("utf-8")
script = readme.split("## Finding the disputes that need you")[1].split("```")[1].removeprefix("sh")


# Returns the line that the script prints for each dispute. A stand-in for `get` gives it the page.
def printed_for(disputes):
    page = json.dumps({"disputes": disputes, "next": None}).encode()
    command = ["sh", "-c", "get() { cat; }" + script]
    output = subprocess.run(command, input=page, stdout=subprocess.PIPE, check=True).stdout.decode()
    unsafe = {c for c in output if c != "\n" and unicodedata.category(c) in ("Cc", "Cf", "Zl", "Zp")}
    assert not unsafe, f"it printed {ascii(sorted(unsafe)[:5])}"

    *lines, end = output.splitlines()
    assert end == "next: None"
    return lines


# src/scenes/upgrades.tests checks that the server shows loom these, on test/saved_spellings/.
replies = (tests / "saved_spellings.replies").read_text("utf-8").splitlines()
saved = [
    json.loads(reply)
    for name, path, reply in (line.split(" ", 2) for line in replies)
    if name == "loom" and not path.endswith("/statement")
]

lines = printed_for(saved)
assert [line.split()[0] for line in lines] == [dispute["id"] for dispute in saved[2:]]
assert "PO-117" in lines[0]

# Earlier releases took any character, so try them all, in orders of the greatest length.
characters = "".join(chr(code) for code in range(0x110000) if not 0xD800 <= code <= 0xDFFF)
orders = [characters[at : at + 80] for at in range(0, len(characters), 80)]
assert len(printed_for([{**saved[2], "order": order} for order in orders])) == len(orders)
