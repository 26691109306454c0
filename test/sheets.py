#!/usr/bin/env python3
"""Runs the built program for the smallest and the largest colony, and cuts up what it saves.

The SVG files are read by an XML parser and painted here, sharing no code with the program.
"""
import re

from program import SVG, pixel, read_ppm, read_stamps, read_svg, run

SKY = pixel("#e4f2f7")


def stamps_to_paint(root):
    """Returns each stamp's runs of pixels, as (x, y, bytes), by its address."""
    stamps = {}
    for address, runs in read_stamps(root).items():
        assert all(pixel(color) != SKY for *_, color in runs), "a sprite has the background's color"
        stamps[address] = [(x, y, pixel(color) * length) for x, y, length, color in runs]
    return stamps


def paint(uses, stamps, width, height, left=0, top=0):
    rows = [bytearray(SKY * width) for _ in range(height)]
    for use in uses:
        use_x, use_y = int(use.get("x")) - left, int(use.get("y")) - top
        for x, y, pixels in stamps[use.get("href")]:
            start = 3 * (use_x + x)
            assert 0 <= start <= 3 * width - len(pixels) and 0 <= use_y + y < height
            rows[use_y + y][start : start + len(pixels)] = pixels
    return [bytes(row) for row in rows]


def cut(rows, width, height):
    return [
        [row[left : left + 3 * width] for row in rows[top : top + height]]
        for top in range(0, len(rows), height)
        for left in range(0, len(rows[0]), 3 * width)
    ]


def clean_cells(folder, name, summary):
    """Checks a clean sheet against the grid that was printed, and returns its cells."""
    grid = re.search(rf"{name}-clean.ppm +(\d+) x (\d+) cells of (\d+) x (\d+)", summary)
    columns, rows, width, height = map(int, grid.groups())
    picture = read_ppm(f"{folder}/{name}-clean.ppm")
    assert (len(picture[0]), len(picture)) == (3 * columns * width, rows * height), name

    root = read_svg(f"{folder}/{name}-clean.svg")
    assert {child.tag for child in root} == {SVG + "title", SVG + "defs", SVG + "use"}, name
    size = int(root.get("width")), int(root.get("height"))
    assert paint(root.iter(SVG + "use"), stamps_to_paint(root), *size) == picture, name
    return cut(picture, width, height)


def frames_in(path, width, height):
    """Paints each ledge in a map or an animation, with the birds that are placed inside it."""
    root = read_svg(path)
    stamps = stamps_to_paint(root)
    uses = [(int(use.get("x")), int(use.get("y")), use) for use in root.iter(SVG + "use")]
    frames = []
    for left, top, ledge in uses:
        if ledge.get("href").startswith("#ledge"):
            inside = [use for x, y, use in uses if top <= y < top + height and left <= x < left + width]
            frames.append(paint(inside, stamps, width, height, left, top))
    return frames


def sprites_in(path):
    """Paints each sprite in the chart of moves by itself."""
    root = read_svg(path)
    stamps = stamps_to_paint(root)
    uses = root.iter(SVG + "use")
    return [paint([use], stamps, 40, 40, int(use.get("x")), int(use.get("y"))) for use in uses]


def played_frames(path):
    """Returns the frames that an animation plays, as (waves, [(x, move, phase) for each bird])."""
    root = read_svg(path)
    window = root.find(SVG + "svg")
    strip = window.find(SVG + "g")
    height = int(window.get("height"))
    assert root.get("viewBox") == f"0 0 {window.get('width')} {height}", path
    assert root[-1] is window, f"{path} has something painted over its frames"

    frames = []
    for use in strip:
        if ledge := re.fullmatch(r"#ledge(\d)", use.get("href")):
            assert (use.get("x"), int(use.get("y"))) == ("0", len(frames) * height), path
            frames.append((int(ledge[1]), {}))
        else:
            bird, move, phase = re.fullmatch(r"#bird(\d+)-(\w+)-(\d)", use.get("href")).groups()
            frames[-1][1][int(bird)] = int(use.get("x")), move, int(phase)

    # Each is shown once for 130 ms, and the first comes straight after the last.
    count = len(frames)
    timing = f"play {130 * count}ms steps({count}) infinite"
    assert strip.get("style") == f"--travel: {-count * height}px; animation: {timing}", path
    keyframes = "@keyframes play { to { transform: translateY(var(--travel)) } }"
    assert root.find(SVG + "style").text == keyframes, path
    return [(waves, [birds[bird] for bird in range(len(birds))]) for waves, birds in frames]


def check_loop(frames):
    """The frame before the first is the last, so the seam is held to the same rules as the rest."""
    for at, (waves, birds) in enumerate(frames):
        waves_before, birds_before = frames[at - 1]
        assert waves == (waves_before + (at % 3 == 0)) % 4, f"the sea is off its beat at {at}"
        for (x, move, phase), (x_before, move_before, phase_before) in zip(birds, birds_before):
            assert abs(x - x_before) <= 3, f"a bird jumps at {at}"
            if move == move_before != "wait":
                assert (phase - phase_before) % 4 <= 1, f"a pose is skipped at {at}"

    tracks = list(zip(*([x for x, _, _ in birds] for _, birds in frames)))
    edge = max(map(max, tracks))
    assert [track.count(edge) for track in tracks] == [28] * len(tracks)


def check_ending(frames, diver_turn):
    others = list(zip(*(birds for _, birds in frames)))
    diver = others.pop(diver_turn)
    steps = {tuple(x - track[0][0] for x, _, _ in track) for track in others}
    assert len(steps) == 1, "the others aren't in step"
    assert steps.pop()[12:] == (-27,) * 36, "the others don't step back and stay there"
    assert diver[12][0] == diver[0][0] < diver[-1][0] and diver[-1][1] == "swim"


def check(seed, head_count, options=(), diver_turn=0):
    folder = f"colony{head_count}-{diver_turn}"
    summary = run(seed, head_count, "-o", folder, *options)
    moves, stops, loop, ending = (
        clean_cells(folder, name, summary) for name in ["moves", "map", "loop", "ending"]
    )
    assert (len(moves), len(loop), len(ending)) == (32 * head_count, 36 * head_count, 48)
    assert stops == loop[::12] + [loop[0]] + ending[::12], "the map's frames aren't the loop's"
    fork = 36 * diver_turn + 12
    assert ending[:4] == loop[fork : fork + 4], "the ending doesn't fork in the diver's turn"

    size = len(loop[0][0]) // 3, len(loop[0])
    assert frames_in(f"{folder}/map.svg", *size) == stops
    assert frames_in(f"{folder}/loop.svg", *size) == loop
    assert frames_in(f"{folder}/ending.svg", *size) == loop[fork - 12 : fork] + ending
    assert sprites_in(f"{folder}/moves.svg") == moves

    check_loop(played_frames(f"{folder}/loop.svg"))
    check_ending(played_frames(f"{folder}/ending.svg")[12:], diver_turn)


check(0, 2)
check(2**64 - 1, 16)
check(7, 3, ["--diver", "Hattie"], diver_turn=1)
check(42, 16, ["--diver", "Dot"], diver_turn=15)
