"""Runs the built program and reads its pictures back, for the Python scripts beside this file.

It shares no code with the program, so a slip there can't hide itself here.
"""
import filecmp
import os
import re
import subprocess
import xml.etree.ElementTree as xml

SVG = "{http://www.w3.org/2000/svg}"


def run(seed, head_count, *options, cast_text=None):
    """Returns what the program prints."""
    command = [os.environ["PROGRAM"], str(seed), str(head_count), *options]
    if cast_text is not None:
        with open("cast.txt", "wb") as file:
            file.write(cast_text.encode())
        command += ["--cast", "cast.txt"]
    return subprocess.run(command, check=True, capture_output=True).stdout.decode()


def pictures_in(folder):
    names = sorted(os.listdir(folder))
    assert len(names) == 12, folder
    return names


def assert_same_files(one, other):
    names = pictures_in(one)
    assert filecmp.cmpfiles(one, other, names, shallow=False)[0] == names


def read_svg(path):
    """Returns the root element, without the fingerprint that ends each id and each address.

    That follows the sprites' pixels, so it would make any two colonies differ everywhere. A picture
    has to have just one, so an address that matches an id here matches it in the file too.
    """
    root = xml.parse(path).getroot()
    fingerprints = set()
    for element in root.iter():
        for name in {"id", "href"} & set(element.keys()):
            stem, fingerprint = re.fullmatch(r"(.+)_(\d+)", element.get(name)).groups()
            element.set(name, stem)
            fingerprints.add(fingerprint)
    assert len(fingerprints) == 1, path
    return root


def read_stamps(root):
    """Returns each sprite's or ledge's runs of pixels, as (x, y, length, color), by its address."""
    return {
        "#" + group.get("id"): [
            (int(x), int(y), int(end) - int(x), path.get("fill"))
            for path in group
            for x, y, end in re.findall(r"M(\d+) (\d+)H(\d+)", path.get("d"))
        ]
        for group in root.find(f".//{SVG}defs")
    }


def read_ppm(path):
    """Returns the picture as a list of rows of bytes."""
    with open(path, "rb") as file:
        magic, size, depth, pixels = file.read().split(b"\n", 3)
    width, height = map(int, size.split())
    assert (magic, depth, len(pixels)) == (b"P6", b"255", 3 * width * height), path
    return [pixels[3 * width * y : 3 * width * (y + 1)] for y in range(height)]


def pixel(color):
    """Returns the bytes that a PPM has for a color such as #00205b."""
    return bytes.fromhex(color[1:])
