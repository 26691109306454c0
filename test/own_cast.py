#!/usr/bin/env python3
"""Runs the built program on the largest cast, whose names are as awkward as they can be."""
import filecmp
import os
import subprocess
import xml.etree.ElementTree as xml

SVG = "{http://www.w3.org/2000/svg}"
NAMES = [
    "\ufeffAnn", "Mum & <Dad>", "O'Neil \"Jr\"", "two  spaces", "]]>&amp;", "Éléonore de Châtenay",
    "W" * 20, "企" * 20, "🐧" * 20, "\ufdfd" * 20, "a" + "\u0301" * 19, "שלום", "\u00a0x\u00a0",
    "a\u2028b", "clive", "-Last",
]
COLORS = "red blue green gold magenta orange cyan violet lime brown teal pink claret mint olive lilac"
EXCUSES = """moonwalk bow feet phone nap newspaper whale faint sneeze parcel balloon umbrella tea broom
    camera warmup"""
HEADWEAR = "bare tuft crest bobble cap " * 4


def run(*options, cast=None):
    command = [os.environ["PROGRAM"], "42", "16", *options]
    if cast is not None:
        with open("cast.txt", "wb") as file:
            file.write(cast.encode())
        command += ["--cast", "cast.txt"]
    return subprocess.run(command, check=True, capture_output=True).stdout.decode()


def assert_same_files(one, other):
    names = os.listdir(one)
    assert len(names) == 12 and filecmp.cmpfiles(one, other, names, shallow=False)[0] == names


def words_in(path, tag):
    return [element.text for element in xml.parse(path).iter(SVG + tag)]


def placements(path):
    """Leaves out the fingerprint that ends each address, which follows the sprites' pixels."""
    uses = xml.parse(path).iter(SVG + "use")
    return [use.attrib | {"href": use.get("href").partition("_")[0]} for use in uses]


# The plain colony's printed cast changes nothing.
run("-o", "plain")
run("-o", "plain-again", cast=run("--print-cast"))
assert_same_files("plain", "plain-again")

birds = zip(NAMES, COLORS.split(), EXCUSES.split(), HEADWEAR.split())
cast = "\ufeff" + "".join(", ".join(fields) + "\n" for fields in birds)
assert run("--print-cast", cast=cast) == cast
assert not os.path.exists("colony")

summary = run("-o", "own", "--diver", "-LAST", cast=cast).split("\n")
assert [line.partition(", ")[0] for line in summary[:16]] == NAMES
assert summary[16] == "-Last dives from stop 47"
assert set(NAMES) <= set(words_in("own/moves.svg", "text"))
assert {f"{name} line" for name in NAMES} <= set(words_in("own/map.svg", "text"))
stories = {f"{a} slips behind {b}" for a in NAMES for b in NAMES if a != b}
assert set(words_in("own/map.svg", "title")[1:]) == stories

# Nobody has moved in the loop, though they're drawn differently.
assert placements("own/loop.svg") == placements("plain/loop.svg")
assert not filecmp.cmp("own/loop-clean.ppm", "plain/loop-clean.ppm", shallow=False)

# A cast with open fields saves the same files once it's been printed in full.
partial = "\n\ufeffAnn, lilac\n,,moonwalk,cap\nDOT\n"
run("-o", "partial", "--diver", "dot", cast=partial)
run("-o", "full", "--diver", "dot", cast=run("--print-cast", "--diver", "dot", cast=partial))
assert_same_files("partial", "full")
