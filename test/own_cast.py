#!/usr/bin/env python3
"""Runs the built program on the largest cast, whose names are as awkward as they can be."""
import filecmp
import os

from program import SVG, assert_same_files, read_svg, run

NAMES = [
    "\ufeffAnn", "Mum & <Dad>", "O'Neil \"Jr\"", "two  spaces", "]]>&amp;", "Éléonore de Châtenay",
    "W" * 20, "企" * 20, "🐧" * 20, "\ufdfd" * 20, "a" + "\u0301" * 19, "שלום", "\u00a0x\u00a0",
    "a\u2028b", "clive", "-Last",
]
COLORS = "red blue green gold magenta orange cyan violet lime brown teal pink claret mint olive lilac"
EXCUSES = """moonwalk bow feet phone nap newspaper whale faint sneeze parcel balloon umbrella tea broom
    camera warmup"""
HEADWEAR = "bare tuft crest bobble cap " * 4


def words_in(path, tag):
    return [element.text for element in read_svg(path).iter(SVG + tag)]


def placements(path):
    return [use.attrib for use in read_svg(path).iter(SVG + "use")]


# The plain colony's printed cast changes nothing.
run(42, 16, "-o", "plain")
run(42, 16, "-o", "plain-again", cast_text=run(42, 16, "--print-cast"))
assert_same_files("plain", "plain-again")

birds = zip(NAMES, COLORS.split(), EXCUSES.split(), HEADWEAR.split())
awkward = "\ufeff" + "".join(", ".join(fields) + "\n" for fields in birds)
assert run(42, 16, "--print-cast", cast_text=awkward) == awkward
assert not os.path.exists("colony")

summary = run(42, 16, "-o", "own", "--diver", "-LAST", cast_text=awkward).split("\n")
assert [line.partition(", ")[0] for line in summary[:16]] == NAMES
assert summary[16] == "-Last dives from stop 47"
assert set(NAMES) <= set(words_in("own/moves.svg", "text"))
assert {f"{name} line" for name in NAMES} <= set(words_in("own/map.svg", "text"))
stories = {f"{a} slips behind {b}" for a in NAMES for b in NAMES if a != b}
assert set(words_in("own/map.svg", "title")[1:]) == stories

# Nobody has moved in the loop, though they're drawn differently.
assert placements("own/loop.svg") == placements("plain/loop.svg")
assert not filecmp.cmp("own/loop-clean.ppm", "plain/loop-clean.ppm", shallow=False)

# A cast with open fields saves the same files once it's been printed in full.
partial = "\n\ufeffAnn, lilac\n,,moonwalk,cap\nDOT\n"
run(42, 16, "-o", "partial", "--diver", "dot", cast_text=partial)
printed = run(42, 16, "--print-cast", "--diver", "dot", cast_text=partial)
run(42, 16, "-o", "full", "--diver", "dot", cast_text=printed)
assert_same_files("partial", "full")
