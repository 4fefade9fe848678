#!/usr/bin/env python3
# Runs the built program, $PROGRAM, and checks the rules in NOTES.md against the SVG itself. All
# that it knows of the pointer is what it measures on the cutout.
import calendar
import os
import random
import subprocess
import xml.etree.ElementTree as xml
from collections import namedtuple
from math import asin, atan2, cos, degrees, dist, floor, hypot, radians, sin

Site = namedtuple("Site", "latitude facing tilt width height")
SVG = "{http://www.w3.org/2000/svg}"
GARDEN = Site(51.5, 255, 10, 400, 300)
SOLSTICE = 23.436


def run(site, *options):
    arguments = [f"--{name}={value}" for name, value in site._asdict().items()]
    command = [os.environ["PROGRAM"], "--longitude=0", "--utc-offset=0", *arguments, *options]
    return subprocess.run(command, capture_output=True, timeout=50)


def sheet_for(site, *options):
    outcome = run(site, *options)
    assert outcome.returncode == 0, (site, outcome.stderr)
    return xml.fromstring(outcome.stdout)


def groups(sheet, name):
    return sheet.findall(f".//{SVG}g[@class='{name}']")


def points(shape):
    return [tuple(map(float, pair.split(","))) for pair in shape.get("points").split()]


def pointer_height(sheet):
    """Also checks that the cutout folds up to stand on the base that's drawn on the face."""
    tip, right, tab, foot, _, left = points(groups(sheet, "cutout")[0][0])
    corner, *wing_ends = points(groups(sheet, "base")[0][0])
    assert tip[0] == foot[0] and left[1] == foot[1] == right[1]
    for drawn, cut in zip(wing_ends, [left, right]):
        assert abs(dist(corner, drawn) - dist(foot, cut)) < 0.01
    assert abs(dist(*wing_ends) - 2 * dist(tab, right)) < 0.01
    return dist(tip, foot)


def sight(site, x, y):
    """Returns the sun's altitude, hour and declination for a shadow, in pointer heights."""
    latitude, tilt = radians(site.latitude), radians(site.tilt)
    away = cos(tilt) + y * sin(tilt)
    altitude = atan2(sin(tilt) - y * cos(tilt), hypot(x, away))
    azimuth = radians(site.facing) + atan2(x, away)
    polar = sin(latitude) * sin(altitude) + cos(latitude) * cos(altitude) * cos(azimuth)
    south = cos(latitude) * sin(altitude) - sin(latitude) * cos(altitude) * cos(azimuth)
    hour = 12 + degrees(atan2(-cos(altitude) * sin(azimuth), south)) / 15
    return degrees(altitude), hour, degrees(asin(polar))


def check_rules(site, sheet):
    height = pointer_height(sheet)
    base = points(groups(sheet, "base")[0][0])

    def seen(point):
        return sight(site, (point[0] - base[0][0]) / height, (base[0][1] - point[1]) / height)

    # Any point on the plate is a shadow from in front of it, so only the horizon needs checking.
    lines = list(groups(sheet, "face")[0].iter(f"{SVG}polyline"))
    for point in [point for line in lines for point in points(line)]:
        altitude, _, declination = seen(point)
        assert altitude > -0.02 and abs(declination) < SOLSTICE + 0.02, (site, point)
    for x, y in base + [point for line in lines for point in points(line)]:
        assert 0 < x < site.width and 0 < y < site.height, site

    numerals = [int(text.text) for text in groups(sheet, "numerals")[0]]
    hour_lines = [points(group[0]) for group in groups(sheet, "hour")]
    assert len(set(numerals)) == len(numerals) == len(hour_lines) > 0, site
    for text in groups(sheet, "numerals")[0]:
        center = (float(text.get("x")), float(text.get("y")) - 0.34 * float(text.get("font-size")))
        nearest = min(hour_lines, key=lambda ends: min(dist(center, end) for end in ends))
        for end in nearest:
            assert abs((seen(end)[1] - int(text.text) + 12) % 24 - 12) < 0.005, (site, text.text)


def check_tallest(site, sheet):
    """One more millimetre is too much for the lines that are drawn within 15 degrees."""
    height = pointer_height(sheet)
    base = points(groups(sheet, "base")[0][0])
    marks = list(base)
    for group in groups(sheet, "hour") + groups(sheet, "date"):
        for line in map(points, group):
            for (x0, y0), (x1, y1) in zip(line, line[1:]):
                steps = 1 + floor(50 * dist((x0, y0), (x1, y1)))
                marks += [(x0 + (x1 - x0) * n / steps, y0 + (y1 - y0) * n / steps) for n in range(steps + 1)]
    marks = [mark for mark in marks if degrees(atan2(height, dist(mark, base[0]))) >= 15]

    borders = min(site.width, site.height) / 7
    spans = [max(axis) - min(axis) for axis in zip(*marks)]
    most = min((side - borders) / span for side, span in zip([site.width, site.height], spans))
    assert floor(height * most) == height, site
    assert run(site, f"--min-pointer={round(height) + 1}").returncode == 1


for site in [GARDEN, Site(-34, 20, 0, 300, 300), Site(70, 180, 90, 200, 500), Site(40, 100, -30, 600, 200)]:
    check_tallest(site, sheet_for(site))

chance = random.Random(1)
for _ in range(60):
    angles = [chance.uniform(-90, 90), chance.uniform(0, 360), chance.uniform(-45, 90)]
    site = Site(*angles, chance.randint(200, 900), chance.randint(200, 900))
    check_rules(site, sheet_for(site))

# A name can't break the SVG.
name = "</text><script>&\"é\x01"
texts = [text.text for text in sheet_for(GARDEN, f"--mark=05-02={name}").iter(f"{SVG}text")]
assert name.replace("\x01", "\ufffd") + " (2 May)" in texts

# The smallest plate has no room for a pointer.
assert run(GARDEN._replace(width=1, height=1), "--min-pointer=1").returncode == 1

# The largest plate, with every day of the year marked.
largest = GARDEN._replace(width=1_000_000, height=1_000_000)
year = [(month, day + 1) for month in range(1, 13) for day in range(calendar.monthrange(2028, month)[1])]
sheet = sheet_for(largest, *[f"--mark={month}-{day}=Day" for month, day in year])
assert len(groups(sheet, "date")) == 366 + 3
check_rules(largest, sheet)
