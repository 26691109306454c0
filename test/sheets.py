#!/usr/bin/env python3
"""Runs the built program for the smallest and the largest colony, and cuts up what it saves.

The SVG files are read by an XML parser and painted here, sharing no code with the program.
"""
import os
import re
import subprocess
import xml.etree.ElementTree as xml

SVG = "{http://www.w3.org/2000/svg}"
SKY = bytes.fromhex("e4f2f7")


def read_ppm(path):
    """Returns the picture as a list of rows of bytes."""
    with open(path, "rb") as file:
        magic, size, depth, pixels = file.read().split(b"\n", 3)
    width, height = map(int, size.split())
    assert (magic, depth, len(pixels)) == (b"P6", b"255", 3 * width * height), path
    return [pixels[3 * width * y : 3 * width * (y + 1)] for y in range(height)]


def read_stamps(root):
    """Returns each stamp's runs of pixels, as (x, y, bytes), by its address."""
    stamps = {}
    for group in root.find(f".//{SVG}defs"):
        runs = stamps["#" + group.get("id")] = []
        for path in group:
            color = bytes.fromhex(path.get("fill")[1:])
            assert color != SKY, "a sprite uses the background's color"
            for x, y, end in re.findall(r"M(\d+) (\d+)H(\d+)", path.get("d")):
                runs.append((int(x), int(y), color * (int(end) - int(x))))
    return stamps


def paint(uses, stamps, width, height, left=0, top=0):
    rows = [bytearray(SKY * width) for _ in range(height)]
    for use in uses:
        use_x, use_y = int(use.get("x")) - left, int(use.get("y")) - top
        for x, y, pixels in stamps[use.get("href")]:
            start = 3 * (use_x + x)
            assert 0 <= start <= 3 * width - len(pixels) and 0 <= use_y + y < height
            rows[use_y + y][start : start + len(pixels)] = pixels
    return [bytes(row) for row in rows]


def cut(rows, width, height):
    return [
        [row[left : left + 3 * width] for row in rows[top : top + height]]
        for top in range(0, len(rows), height)
        for left in range(0, len(rows[0]), 3 * width)
    ]


def clean_cells(folder, name, summary):
    """Checks a clean sheet against the grid that was printed, and returns its cells."""
    grid = re.search(rf"{name}-clean.ppm +(\d+) x (\d+) cells of (\d+) x (\d+)", summary)
    columns, rows, width, height = map(int, grid.groups())
    picture = read_ppm(f"{folder}/{name}-clean.ppm")
    assert (len(picture[0]), len(picture)) == (3 * columns * width, rows * height), name

    root = xml.parse(f"{folder}/{name}-clean.svg").getroot()
    assert {child.tag for child in root} == {SVG + "title", SVG + "defs", SVG + "use"}, name
    size = int(root.get("width")), int(root.get("height"))
    assert paint(root.iter(SVG + "use"), read_stamps(root), *size) == picture, name
    return cut(picture, width, height)


def frames_in(path, width, height):
    """Paints each ledge in a map or an animation, with the birds that are placed inside it."""
    root = xml.parse(path).getroot()
    stamps = read_stamps(root)
    uses = [(int(use.get("x")), int(use.get("y")), use) for use in root.iter(SVG + "use")]
    frames = []
    for left, top, ledge in uses:
        if ledge.get("href").startswith("#ledge"):
            inside = [use for x, y, use in uses if top <= y < top + height and left <= x < left + width]
            frames.append(paint(inside, stamps, width, height, left, top))
    return frames


def check(seed, head_count):
    folder = f"colony{head_count}"
    command = [os.environ["PROGRAM"], str(seed), str(head_count), "-o", folder]
    summary = subprocess.run(command, check=True, capture_output=True, text=True).stdout
    moves, stops, loop, ending = (
        clean_cells(folder, name, summary) for name in ["moves", "map", "loop", "ending"]
    )
    assert (len(moves), len(loop), len(ending)) == (32 * head_count, 36 * head_count, 48)
    assert stops == loop[::12] + [loop[0]] + ending[::12], "the map's frames aren't the loop's"

    size = len(loop[0][0]) // 3, len(loop[0])
    assert frames_in(f"{folder}/map.svg", *size) == stops
    assert frames_in(f"{folder}/loop.svg", *size) == loop
    assert frames_in(f"{folder}/ending.svg", *size) == loop[:12] + ending
    xml.parse(f"{folder}/moves.svg")


check(0, 2)
check(2**64 - 1, 16)
