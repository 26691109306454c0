#!/usr/bin/env python3
"""Runs the built program on 16 birds in color words, and again in codes.

The second run's pictures must be the first's, repainted, apart from the edges that pale colors get
on the posters. Other tests check those edges, and where a word is worn.
"""
import re

from program import SVG, assert_same_files, pictures_in, pixel, read_ppm, read_stamps, read_svg, run

NAMED = {
    "red": "#e32630", "blue": "#1660e0", "green": "#119c3f", "gold": "#f7c400",
    "magenta": "#e028b8", "orange": "#ff7a0d", "cyan": "#0fc0e8", "violet": "#7d32d1",
    "lime": "#92d40f", "brown": "#9c5a1a", "teal": "#00807f", "pink": "#ff82ae",
    "claret": "#96104a", "mint": "#25dba0", "olive": "#7d8200", "lilac": "#a58cff",
}
CODES = [
    "#00205b", "#000000", "#ffffff", "#000001", "#030303", "#0a0d20",
    "#e4f2f7", "#f3f8fa", "#1b2236", "#27304a", "#ffa022",  # sky, paper, ink, plumage and beak
    "#1f6fb5",  # the sea
    "#e32630",  # red, which another bird wore in the first run
    "#e32631", "#c08040",
    "#906030",  # the shade of the one before
]
PALE = ["#ffffff", "#e4f2f7", "#f3f8fa"]

# A bird has two lines, two sets of ticks and a key entry, and a bar for its name and for each move.
EDGES_PER_BIRD = {"map.svg": 5, "moves.svg": 9}


def run_in_colors(folder, colors):
    cast_text = "".join(f", {color}\n" for color in colors)
    run(42, 16, "--diver", "Dot", "-o", folder, cast_text=cast_text)


def shaded(color):
    return "#" + bytes(level - level // 4 for level in pixel(color)).hex()


REPAINT = dict(zip(NAMED.values(), CODES))
REPAINT |= {shaded(was): shaded(now) for was, now in REPAINT.items()}


def repainted_svg(path, repaint):
    """Returns each stamp's pixels by its address, and then every other element."""
    root = read_svg(path)
    stamps = {
        address: {
            (x, y): repaint.get(color, color)
            for start, y, length, color in runs
            for x in range(start, start + length)
        }
        for address, runs in read_stamps(root).items()
    }
    root.find(f".//{SVG}defs").clear()
    return stamps, [
        (each.tag, each.text, {name: repaint.get(value, value) for name, value in each.items()})
        for each in root.iter()
    ]


def without_edges(elements):
    """Undoes what a poster does for a pale color: the dark edges, and the branch's dark core."""
    kept = []
    for tag, text, style in elements:
        if (style.get("fill"), style.get("stroke")) != ("none", "#1b2236") or "class" in style:
            kept.append((tag, text, style))
        elif style["stroke-width"] == "1.3":
            assert kept[-1][2]["stroke"] in PALE
            kept.append((tag, text, style | {"stroke": "#ffffff"}))
    return kept


def repainted_ppm(path):
    for_pixels = {pixel(was): pixel(now) for was, now in REPAINT.items()}

    def repainted(stretch):
        return for_pixels.get(stretch[1], stretch[1]) * (len(stretch[0]) // 3)

    return [re.sub(rb"(?s)(...)\1*", repainted, row) for row in read_ppm(path)]


run_in_colors("words", NAMED)
run_in_colors("codes", [code.upper() for code in CODES])
for name in pictures_in("words"):
    if name.endswith(".ppm"):
        assert read_ppm(f"codes/{name}") == repainted_ppm(f"words/{name}"), name
        continue
    stamps, elements = repainted_svg(f"codes/{name}", {})
    if name in EDGES_PER_BIRD:
        edged, elements = elements, without_edges(elements)
        assert len(edged) - len(elements) == len(PALE) * EDGES_PER_BIRD[name], name
    assert (stamps, elements) == repainted_svg(f"words/{name}", REPAINT), name

# Each bird has its own code on it in every pose, and its line on the loop is that color.
stamps, _ = repainted_svg("codes/moves-clean.svg", {})
assert len(stamps) == 16 * 32
for stamp, pixels in stamps.items():
    assert CODES[int(re.match(r"#bird(\d+)", stamp)[1])] in pixels.values(), stamp
lines = [line for line in read_svg("codes/map.svg").iter() if line.get("class") == "line"]
assert [line.get("stroke") for line in lines[-16:]] == CODES

# A code that's exactly a named color saves the same files as its word.
run_in_colors("same", NAMED.values())
assert_same_files("words", "same")
