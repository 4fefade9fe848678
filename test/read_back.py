#!/usr/bin/env python3
# Runs the built program, $PROGRAM, and checks the rules in NOTES.md against the SVG itself. All
# that it knows of the pointer is what it measures on the cutout.
import calendar
import os
import random
import re
import subprocess
import xml.etree.ElementTree as xml
from collections import namedtuple
from math import atan2, degrees, dist, floor

from sky import SOLSTICE, almanac, hours_apart, sight

Site = namedtuple("Site", "latitude facing tilt width height longitude utc_offset", defaults=[0, 0])
SVG = "{http://www.w3.org/2000/svg}"
GARDEN = Site(51.5, 255, 10, 400, 300)
MONTHS = "Jan Feb Mar Apr May Jun Jul Aug Sep Oct Nov Dec".split()


def run(site, *options):
    arguments = [f"--{name.replace('_', '-')}={value}" for name, value in site._asdict().items()]
    command = [os.environ["PROGRAM"], *arguments, *options]
    return subprocess.run(command, capture_output=True, timeout=50)


def sheet_for(site, *options):
    outcome = run(site, *options)
    assert outcome.returncode == 0, (site, outcome.stderr)
    return xml.fromstring(outcome.stdout)


def groups(sheet, name):
    return sheet.findall(f".//{SVG}g[@class='{name}']")


def points(shape):
    return [tuple(map(float, pair.split(","))) for pair in shape.get("points").split()]


def words(shape):
    return [text.text for text in shape.iter(f"{SVG}text")]


def pointer_height(sheet):
    """Also checks that the cutout folds up to stand on the base that's drawn on the face."""
    tip, right, tab, foot, _, left = points(groups(sheet, "cutout")[0][0])
    corner, *wing_ends = points(groups(sheet, "base")[0][0])
    assert tip[0] == foot[0] and left[1] == foot[1] == right[1]
    for drawn, cut in zip(wing_ends, [left, right]):
        assert abs(dist(corner, drawn) - dist(foot, cut)) < 0.01
    assert abs(dist(*wing_ends) - 2 * dist(tab, right)) < 0.01
    return dist(tip, foot)


def check_page(site, sheet):
    """The sheet prints at its true size, and no part is off the page or on top of another."""
    left, top, width, height = sheet.get("viewBox").split()
    assert (left, top, sheet.get("width"), sheet.get("height")) == ("0", "0", f"{width}mm", f"{height}mm")

    corners = {}

    def walk(shape, x, y):
        if transform := shape.get("transform"):
            right, down = re.fullmatch(r"translate\((\S+) (\S+)\)", transform).groups()
            x, y = x + float(right), y + float(down)
        if shape.get("class") in ["face", "corrections", "cutout"]:
            corners[shape.get("class")] = [(x + right, y + down) for right, down in points(shape[0])]
        # Only a curve's name is turned, and nothing is ever scaled.
        if shape.get("class") != "labels":
            for part in shape:
                walk(part, x, y)

    walk(sheet, 0, 0)
    outline = points(groups(sheet, "face")[0][0])
    assert outline == [(0, 0), (site.width, 0), (site.width, site.height), (0, site.height)], site
    bottom = 0
    for name in ["face", "corrections", "cutout"]:
        assert all(0 < x < float(width) and bottom < y < float(height) for x, y in corners[name]), (site, name)
        bottom = max(y for _, y in corners[name])

    assert f"Pointer, {pointer_height(sheet):.0f} mm tall" in words(sheet), site
    assert f"Print at full size: the plate measures {site.width} × {site.height} mm." in words(sheet), site


def check_table(site, sheet):
    """Each cell, added to the dial's noon, gives the time on the clock to the nearest minute."""
    table = groups(sheet, "corrections")[0]
    cells = {(text.get("x"), text.get("y")): text.text for text in table.iter(f"{SVG}text")}
    (left, top), = [place for place, text in cells.items() if text == "Day"]
    read = set()
    for (x, y), text in cells.items():
        if x != left and y != top:
            month, day = MONTHS.index(cells[x, top]) + 1, int(cells[left, y].removesuffix("th"))
            _, minutes_fast = almanac(month, day, site.utc_offset)
            on_clock = 12 - minutes_fast / 60 - site.longitude / 15 + site.utc_offset
            minutes = int(text.replace("−", "-"))
            assert 60 * hours_apart(12 + minutes / 60, on_clock) < 0.55, (site, month, day)
            read.add((month, day))
    assert read == {(month, day) for month in range(1, 13) for day in [5, 15, 25]}


def check_rules(site, sheet):
    check_page(site, sheet)
    check_table(site, sheet)
    height = pointer_height(sheet)
    base = points(groups(sheet, "base")[0][0])

    def seen(point):
        return sight(site, (point[0] - base[0][0]) / height, (base[0][1] - point[1]) / height)

    # Any point on the plate is a shadow from in front of it, so only the horizon needs checking.
    lines = list(groups(sheet, "face")[0].iter(f"{SVG}polyline"))
    for point in [point for line in lines for point in points(line)]:
        altitude, _, declination = seen(point)
        assert altitude > -0.02 and abs(declination) < SOLSTICE + 0.02, (site, point)
    for x, y in base + [point for line in lines for point in points(line)]:
        assert 0 < x < site.width and 0 < y < site.height, site

    numerals = [int(text.text) for text in groups(sheet, "numerals")[0]]
    hour_lines = [points(group[0]) for group in groups(sheet, "hour")]
    assert len(set(numerals)) == len(numerals) == len(hour_lines) > 0, site
    for text in groups(sheet, "numerals")[0]:
        center = (float(text.get("x")), float(text.get("y")) - 0.34 * float(text.get("font-size")))
        nearest = min(hour_lines, key=lambda ends: min(dist(center, end) for end in ends))
        for end in nearest:
            assert hours_apart(seen(end)[1], int(text.text)) < 0.005, (site, text.text)


def check_tallest(site, sheet):
    """One more millimetre is too much for the lines that are drawn within 15 degrees."""
    height = pointer_height(sheet)
    base = points(groups(sheet, "base")[0][0])
    marks = list(base)
    for group in groups(sheet, "hour") + groups(sheet, "date"):
        for line in map(points, group):
            for (x0, y0), (x1, y1) in zip(line, line[1:]):
                steps = 1 + floor(50 * dist((x0, y0), (x1, y1)))
                marks += [(x0 + (x1 - x0) * n / steps, y0 + (y1 - y0) * n / steps) for n in range(steps + 1)]
    marks = [mark for mark in marks if degrees(atan2(height, dist(mark, base[0]))) >= 15]

    borders = min(site.width, site.height) / 7
    spans = [max(axis) - min(axis) for axis in zip(*marks)]
    most = min((side - borders) / span for side, span in zip([site.width, site.height], spans))
    assert floor(height * most) == height, site
    assert run(site, f"--min-pointer={round(height) + 1}").returncode == 1


for site in [GARDEN, Site(-34, 20, 0, 300, 300), Site(70, 180, 90, 200, 500), Site(40, 100, -30, 600, 200)]:
    check_tallest(site, sheet_for(site))

chance, zones = random.Random(1), random.Random(2)
for _ in range(60):
    angles = [chance.uniform(-90, 90), chance.uniform(0, 360), chance.uniform(-45, 90)]
    site = Site(*angles, chance.randint(200, 900), chance.randint(200, 900))
    site = site._replace(longitude=zones.uniform(-180, 180), utc_offset=zones.randint(-48, 56) / 4)
    check_rules(site, sheet_for(site))

# A name can't break the SVG.
name = "</text><script>&\"é\x01"
texts = words(sheet_for(GARDEN, f"--mark=05-02={name}"))
assert name.replace("\x01", "\ufffd") + " (2 May)" in texts

# The smallest plate has no room for a pointer.
assert run(GARDEN._replace(width=1, height=1), "--min-pointer=1").returncode == 1

# The largest plate, with every day of the year marked.
largest = GARDEN._replace(width=1_000_000, height=1_000_000)
year = [(month, day + 1) for month in range(1, 13) for day in range(calendar.monthrange(2028, month)[1])]
sheet = sheet_for(largest, *[f"--mark={month}-{day}=Day" for month, day in year])
assert len(groups(sheet, "date")) == 366 + 3
check_rules(largest, sheet)
