#!/usr/bin/env python3
"""Runs the built program on 16 birds in color words, and again in codes.

The second run's pictures must be the first's, repainted, apart from the edges that pale colors get
on the posters. Other tests check those edges, and where a word is worn.
"""
import filecmp
import os
import re
import subprocess
import xml.etree.ElementTree as xml

SVG = "{http://www.w3.org/2000/svg}"
NAMED = {
    "red": "#e32630", "blue": "#1660e0", "green": "#119c3f", "gold": "#f7c400",
    "magenta": "#e028b8", "orange": "#ff7a0d", "cyan": "#0fc0e8", "violet": "#7d32d1",
    "lime": "#92d40f", "brown": "#9c5a1a", "teal": "#00807f", "pink": "#ff82ae",
    "claret": "#96104a", "mint": "#25dba0", "olive": "#7d8200", "lilac": "#a58cff",
}
CODES = [
    "#00205b", "#000000", "#ffffff", "#000001", "#030303", "#0a0d20",
    "#e4f2f7", "#f3f8fa", "#1b2236", "#27304a", "#ffa022",  # sky, paper, ink, plumage and beak
    "#1f6fb5",  # the sea
    "#e32630",  # red, which another bird wore in the first run
    "#e32631", "#c08040",
    "#906030",  # the shade of the one before
]
PALE = ["#ffffff", "#e4f2f7", "#f3f8fa"]

# A bird has two lines, two sets of ticks and a key entry, and a bar for its name and for each move.
EDGES_PER_BIRD = {"map.svg": 5, "moves.svg": 9}


def run(folder, colors):
    with open("cast.txt", "w") as file:
        file.writelines(f", {color}\n" for color in colors)
    options = ["--cast", "cast.txt", "--diver", "Dot", "-o", folder]
    subprocess.run([os.environ["PROGRAM"], "42", "16", *options], check=True, capture_output=True)


def shaded(color):
    return "#" + bytes(level - level // 4 for level in bytes.fromhex(color[1:])).hex()


REPAINT = dict(zip(NAMED.values(), CODES))
REPAINT |= {shaded(was): shaded(now) for was, now in REPAINT.items()}


def read_svg(path, repaint):
    """Returns each stamp's pixels by its id, and then every other element.

    The fingerprint that ends each id is left out, since it follows the colors.
    """
    with open(path, "rb") as file:
        root = xml.fromstring(re.sub(rb"_\d+'", b"'", file.read()))
    definitions = root.find(f".//{SVG}defs")
    stamps = {
        group.get("id"): {
            (x, y): repaint.get(shape.get("fill"), shape.get("fill"))
            for shape in group
            for start, y, end in re.findall(r"M(\d+) (\d+)H(\d+)", shape.get("d"))
            for x in range(int(start), int(end))
        }
        for group in definitions
    }
    definitions.clear()
    return stamps, [
        (each.tag, each.text, {name: repaint.get(value, value) for name, value in each.items()})
        for each in root.iter()
    ]


def without_edges(elements):
    """Undoes what a poster does for a pale color: the dark edges, and the branch's dark core."""
    kept = []
    for tag, text, style in elements:
        if (style.get("fill"), style.get("stroke")) != ("none", "#1b2236") or "class" in style:
            kept.append((tag, text, style))
        elif style["stroke-width"] == "1.3":
            assert kept[-1][2]["stroke"] in PALE
            kept.append((tag, text, style | {"stroke": "#ffffff"}))
    return kept


def read_ppm(path, repaint):
    """Returns the header, and the pixels."""
    with open(path, "rb") as file:
        *header, pixels = file.read().split(b"\n", 3)
    for_pixels = {bytes.fromhex(was[1:]): bytes.fromhex(now[1:]) for was, now in repaint.items()}

    def repainted(stretch):
        return for_pixels.get(stretch[1], stretch[1]) * (len(stretch[0]) // 3)

    return header, re.sub(rb"(?s)(...)\1*", repainted, pixels) if repaint else pixels


run("words", NAMED)
names = sorted(os.listdir("words"))
assert len(names) == 12

run("codes", [code.upper() for code in CODES])
for name in names:
    read = read_svg if name.endswith(".svg") else read_ppm
    head, body = read(f"codes/{name}", {})
    if name in EDGES_PER_BIRD:
        edged, body = body, without_edges(body)
        assert len(edged) - len(body) == len(PALE) * EDGES_PER_BIRD[name], name
    assert (head, body) == read(f"words/{name}", REPAINT), name

# Each bird has its own code on it in every pose, and its line on the loop is that color.
stamps, _ = read_svg("codes/moves-clean.svg", {})
assert len(stamps) == 16 * 32
for stamp, pixels in stamps.items():
    assert CODES[int(re.match(r"bird(\d+)", stamp)[1])] in pixels.values(), stamp
lines = [line for line in xml.parse("codes/map.svg").iter() if line.get("class") == "line"]
assert [line.get("stroke") for line in lines[-16:]] == CODES

# A code that's exactly a named color saves the same files as its word.
run("same", NAMED.values())
assert filecmp.cmpfiles("words", "same", names, shallow=False)[0] == names
