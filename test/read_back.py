#!/usr/bin/env python3
# Runs the built program, $PROGRAM, and checks the rules in NOTES.md against the SVG itself. All
# that it knows of the pointer is what it measures on the cutout.
#
# Each check_ function judges one answer. Each test_ function chooses some walls and has them judged.
# One that draws them at random has its own seed, so that changing it leaves the others' walls alone.
import calendar
import os
import random
import re
import subprocess
import xml.etree.ElementTree as xml
from collections import namedtuple
from itertools import combinations
from math import atan2, cos, degrees, dist, floor, radians, sin

from sky import SOLSTICE, almanac, hours_apart, is_shaded, sight, sun_angle, sun_place

# `hours` is the first and the last in sun time, and each of the `marks` is a month and a day. Each
# of the `patches` is two bearings and two heights.
Site = namedtuple(
    "Site",
    "latitude facing tilt width height longitude utc_offset min_angle hours marks patches eaves summer_time",
    defaults=[0, 0, None, None, [], [], None, False],
)
SVG = "{http://www.w3.org/2000/svg}"
GARDEN = Site(51.5, 255, 10, 400, 300)
MONTHS = "Jan Feb Mar Apr May Jun Jul Aug Sep Oct Nov Dec".split()
YEAR = [(month, day + 1) for month in range(1, 13) for day in range(calendar.monthrange(2028, month)[1])]


def number(site, hour):
    """Returns what the dial should call an hour of sun time."""
    return (hour + site.summer_time) % 24


def run(site, *options):
    hours = site.hours and "-".join(str(number(site, hour)) for hour in site.hours)
    values = site._replace(hours=hours, marks=None, patches=None, summer_time=None)._asdict()
    arguments = [f"--{name.replace('_', '-')}={value}" for name, value in values.items() if value is not None]
    arguments += [f"--mark={month}-{day}=Day" for month, day in site.marks]
    arguments += ["--shade={}-{}={}-{}".format(*patch) for patch in site.patches]
    arguments += ["--summer-time"] * site.summer_time
    command = [os.environ["PROGRAM"], *arguments, *options]
    return subprocess.run(command, capture_output=True, timeout=50)


def sheet_for(site, *options):
    outcome = run(site, *options)
    assert outcome.returncode == 0, (site, outcome.stderr)
    return xml.fromstring(outcome.stdout)


def groups(sheet, name):
    return sheet.findall(f".//{SVG}g[@class='{name}']")


def is_dot(shape):
    return shape.tag == f"{SVG}circle"


def points(shape):
    """A dot's centre is its mark, as a stroke's centre line is."""
    if is_dot(shape):
        return [(float(shape.get("cx")), float(shape.get("cy")))]
    return [tuple(map(float, pair.split(","))) for pair in shape.get("points").split()]


def words(shape):
    return [text.text for text in shape.iter(f"{SVG}text")]


def pointer_height(sheet):
    """Also checks that the cutout folds up to stand on the base that's drawn on the face."""
    outline, *folds = map(points, groups(sheet, "cutout")[0])
    tip, right, right_tab, foot, left_tab, left = outline
    triangle, dot = groups(sheet, "base")[0]
    corner, *wing_ends = points(triangle)
    assert folds == [[tip, foot], [left, right]]
    assert points(dot) == [corner]
    assert tip[0] == foot[0] and left[1] == foot[1] == right[1]
    for drawn, cut in zip(wing_ends, [left, right]):
        assert abs(dist(corner, drawn) - dist(foot, cut)) < 0.01

    # Each tab is half of the base, and hangs below its wing.
    for tab, end in [(left_tab, left), (right_tab, right)]:
        assert tab[1] > foot[1]
        assert all(abs(dist(*wing_ends) - 2 * dist(tab, each)) < 0.01 for each in [end, foot])
    return dist(tip, foot)


def has_shade(site):
    return bool(site.patches or site.eaves)


def check_page(site, sheet):
    """The sheet prints at its true size, and no part is off the page or on top of another."""
    left, top, width, height = sheet.get("viewBox").split()
    assert (left, top, sheet.get("width"), sheet.get("height")) == ("0", "0", f"{width}mm", f"{height}mm")

    corners = {}

    def walk(shape, x, y):
        if transform := shape.get("transform"):
            right, down = re.fullmatch(r"translate\((\S+) (\S+)\)", transform).groups()
            x, y = x + float(right), y + float(down)
        if shape.get("class") in ["face", "corrections", "sunshine", "cutout"]:
            corners[shape.get("class")] = [(x + right, y + down) for right, down in points(shape[0])]
        # Only a curve's name is turned, and nothing is ever scaled.
        if shape.get("class") != "labels":
            for part in shape:
                walk(part, x, y)

    walk(sheet, 0, 0)
    outline = points(groups(sheet, "face")[0][0])
    assert outline == [(0, 0), (site.width, 0), (site.width, site.height), (0, site.height)], site
    bottom = 0
    assert list(corners) == ["face", "corrections", *["sunshine"] * has_shade(site), "cutout"], site
    for name in corners:
        assert all(0 < x < float(width) and bottom < y < float(height) for x, y in corners[name]), (site, name)
        bottom = max(y for _, y in corners[name])

    assert f"Pointer, {pointer_height(sheet):.0f} mm tall" in words(sheet), site
    assert f"Print at full size: the plate measures {site.width} × {site.height} mm." in words(sheet), site


def check_table(site, sheet):
    """Each cell, added to the dial's noon, gives the time on the clock to the nearest minute."""
    (season, zone), = re.findall(r"This gives (\w+) time, UTC(\S+)\. ", " ".join(words(sheet)))
    offset = float(zone.replace("−", "-"))
    assert (season, offset) == ("summer" if site.summer_time else "standard", site.utc_offset + site.summer_time), site

    table = groups(sheet, "corrections")[0]
    cells = {(text.get("x"), text.get("y")): text.text for text in table.iter(f"{SVG}text")}
    (left, top), = [place for place, text in cells.items() if text == "Day"]
    read = set()
    for (x, y), text in cells.items():
        if x != left and y != top:
            month, day = MONTHS.index(cells[x, top]) + 1, int(cells[left, y].removesuffix("th"))
            _, minutes_fast = almanac(month, day, site.utc_offset)
            on_clock = 12 - minutes_fast / 60 - site.longitude / 15 + offset
            minutes = int(text.replace("−", "-"))
            assert 60 * hours_apart(number(site, 12) + minutes / 60, on_clock) < 0.55, (site, month, day)
            read.add((month, day))
    assert read == {(month, day) for month in range(1, 13) for day in [5, 15, 25]}


def check_sunshine(site, sheet):
    """Each month's hours of sun are within 0.1 of a count of its half minutes."""
    cells = words(groups(sheet, "sunshine")[0])
    assert cells[1:13] == MONTHS
    for month, text in zip(range(1, 13), cells[14:], strict=True):
        declination, _ = almanac(month, 15, site.utc_offset)
        hours = sum(sun_angle(site, (look + 0.5) / 120, declination) > 0 for look in range(24 * 120)) / 120
        assert re.fullmatch(r"\d+\.\d", text) and abs(float(text) - hours) <= 0.1, (site, month)


def is_asked_for(site, hour):
    first, last = site.hours or (0, 24)
    return (hour - first + 0.005) % 24 <= ((last - first) % 24 or 24) + 0.01


def dates(site):
    """Returns the declination for each title that the key may have."""
    named = {f"Day ({day} {MONTHS[month - 1]})": almanac(month, day, site.utc_offset)[0] for month, day in site.marks}
    return {"June solstice": SOLSTICE, "Equinoxes": 0, "December solstice": -SOLSTICE} | named


def key(sheet):
    """Returns the title and the colour of each entry."""
    path = f"{SVG}g/{SVG}polyline"
    rows = [row for row in sheet.iter(f"{SVG}g") if len(row) == 2 and row.find(path) is not None and words(row)]
    return [(words(row)[0], row.find(path).get("stroke")) for row in rows if len(words(row)) == 1]


class Face:
    """Reads the face as the sun would, along the whole of each stroke and not just at its corners."""

    def __init__(self, site, sheet):
        self.site = site
        self.height = pointer_height(sheet)
        self.foot = points(groups(sheet, "base")[0][0])[0]

    def seen(self, point):
        return sight(self.site, (point[0] - self.foot[0]) / self.height, (self.foot[1] - point[1]) / self.height)

    def along(self, line):
        corners = points(line)
        suns = [self.seen(corners[0])]
        for (x0, y0), (x1, y1) in zip(corners, corners[1:]):
            steps = 2 + floor(20 * dist((x0, y0), (x1, y1)) / self.height)
            suns += [self.seen((x0 + (x1 - x0) * n / steps, y0 + (y1 - y0) * n / steps)) for n in range(1, steps + 1)]
        return suns

    def around(self, dot):
        ((x, y),), radius = points(dot), float(dot.get("r"))
        return [self.seen((x + radius * cos(radians(n)), y + radius * sin(radians(n)))) for n in range(360)]


def check_curves(site, sheet):
    """Each curve is for the date that has its colour in the key, and has all of that day's marks."""
    face, entries, declinations = Face(site, sheet), key(sheet), dates(site)
    spans = {title: [] for title in declinations}
    for (title, color), curve in zip(entries, groups(sheet, "date"), strict=True):
        for line in curve:
            assert line.get("fill" if is_dot(line) else "stroke") == color, (site, title)

            # A stroke across the hours when the sun is behind the wall would leave the curve.
            _, hours, found = zip(*face.along(line))
            assert all(abs(each - declinations[title]) < 0.03 for each in found), (site, title)
            reach = max(hours_apart(hours[0], hour) for _, hour, _ in face.around(line)) if is_dot(line) else 0
            spans[title].append((hours[0] - reach, 2 * reach + sum(map(hours_apart, hours, hours[1:]))))

    # There are six colours for anniversaries, and three for the seasons.
    colors = [color for _, color in entries]
    assert all(len(set(colors[at:at + 6])) == len(colors[at:at + 6]) for at in range(len(colors))), site
    assert len(site.marks) > 6 or len(set(colors)) == len(colors), site
    for label in groups(sheet, "labels")[0].iter(f"{SVG}text"):
        assert any((title, label.get("fill")) in entries for title in [label.text, f"Day ({label.text})"]), site

    for title, declination in declinations.items():
        for hour in [minute / 60 for minute in range(0, 1440, 10)]:
            if is_asked_for(site, hour) and is_well_lit(site, hour, declination):
                assert any((hour - start + 0.01) % 24 <= length + 0.02 for start, length in spans[title]), (site, title)


def is_well_lit(site, hour, declination):
    """Whether it's a requested mark, with room for the model's error in the declination."""
    return all(sun_angle(site, hour, declination + error) >= (site.min_angle or 15) for error in [-0.03, 0.03])


def check_hour_lines(site, sheet):
    """Each line keeps to one quarter of an hour, and each whole hour's has all of its marks."""
    face, spans = Face(site, sheet), {}
    whole = [piece for group in groups(sheet, "hour") for piece in group]
    for line in whole + list(groups(sheet, "quarters")[0]):
        _, hours, declinations = zip(*face.along(line))
        hour = round(4 * hours[0]) / 4 % 24
        assert all(hours_apart(each, hour) < 0.005 for each in hours), (site, hour)
        assert (has_shade(site) or hour not in spans) and hour.is_integer() == (line in whole), (site, hour)
        if is_dot(line):
            _, _, declinations = zip(*face.around(line))
        spans.setdefault(hour, []).append((min(declinations), max(declinations)))

    for hour in range(24):
        for declination in range(-23, 24):
            if is_asked_for(site, hour) and is_well_lit(site, hour, declination):
                assert any(low <= declination <= high for low, high in spans.get(hour, [])), (site, hour)

    # A quarter's line is on the plate at least where it crosses the equinox's marks.
    for hour in [quarter / 4 for quarter in range(96)]:
        if is_asked_for(site, hour) and is_well_lit(site, hour, 0):
            assert hour in spans, (site, hour)


def brightness(color):
    return sum(bytes.fromhex(color[1:])) / (3 * 255)


def distance_to(line, point):
    def to_piece(start, end):
        along = [b - a for a, b in zip(start, end)]
        part = sum((p - a) * step for p, a, step in zip(point, start, along)) / (dist(start, end) ** 2 or 1)
        return dist(point, [a + min(max(part, 0), 1) * step for a, step in zip(start, along)])

    return min(map(to_piece, line, line[1:] + line[-1:]))


def center_of(text):
    assert text.get("text-anchor") == "middle"
    return float(text.get("x")), float(text.get("y")) - 0.34 * float(text.get("font-size"))


def check_legible(site, sheet):
    """The lines and the lettering can be made out, as they're written in the SVG."""
    face, scale = groups(sheet, "face")[0], min(pointer_height(sheet), min(site.width, site.height) / 14)
    darkest = brightness(face[0].get("fill")) - 0.4
    for line in [line for name in ["hour", "date"] for group in groups(sheet, name) for line in group]:
        color, width = ("fill", "r") if is_dot(line) else ("stroke", "stroke-width")
        assert brightness(line.get(color)) < darkest, site
        assert scale / 60 < float(line.get(width)) < scale / 10, site
    for line in [piece for group in groups(sheet, "hour") for piece in group]:
        assert is_dot(line) or dist(*points(line)) > 2 * float(line.get("stroke-width")) - 0.003, site
    for curve in groups(sheet, "date"):
        length = sum(sum(map(dist, line, line[1:])) for line in map(points, curve))
        assert all(map(is_dot, curve)) or length > 2 * float(curve[0].get("stroke-width")) - 0.003, site
    assert all(brightness(text.get("fill")) < darkest for text in face.iter(f"{SVG}text")), site

    # Two digits of a wide font take 1.28 by 0.76 of its size.
    numerals = [(*center_of(text), float(text.get("font-size"))) for text in groups(sheet, "numerals")[0]]
    for x, y, size in numerals:
        assert 0.64 * size <= x <= site.width - 0.64 * size and 0.38 * size <= y <= site.height - 0.38 * size, site
        assert size > scale / 16, site
    for (x0, y0, size), (x1, y1, _) in combinations(numerals, 2):
        assert abs(x1 - x0) >= 1.28 * size or abs(y1 - y0) >= 0.76 * size, site


def check_names(sheet):
    """On curves that are nearly straight, each name runs beside the curve that has its colour."""
    curves = {line.get("stroke"): points(line) for (line,) in groups(sheet, "date")}
    assert len(groups(sheet, "labels")[0]) == len(curves)
    for turned in groups(sheet, "labels")[0]:
        angle, x, y = map(float, re.fullmatch(r"rotate\((\S+) (\S+) (\S+)\)", turned.get("transform")).groups())
        (text,) = turned
        size = float(text.get("font-size"))
        assert dist((x, y), center_of(text)) < 0.01 and abs(angle) <= 90, text.text
        for reach in [-2 * size, 0, 2 * size]:
            point = (x + reach * cos(radians(angle)), y + reach * sin(radians(angle)))
            assert 0.5 * size < distance_to(curves[text.get("fill")], point) < size, text.text


def strokes_and_dots(sheet):
    strokes = list(groups(sheet, "face")[0].iter(f"{SVG}polyline"))
    shapes = [shape for name in ["hour", "date"] for group in groups(sheet, name) for shape in group]
    return strokes + list(filter(is_dot, shapes))


def check_sunlit(site, sheet):
    """All that's drawn is for a moment that was asked for, when the sun is up and out of the shade."""
    face = Face(site, sheet)

    # Any point on the plate is a shadow from in front of it, so only the horizon and the shade need
    # checking. The margins are for the SVG's rounding, and for a curve's straight strokes.
    for altitude, hour, declination in [sun for line in strokes_and_dots(sheet) for sun in face.along(line)]:
        assert altitude > -0.02 and abs(declination) < SOLSTICE + 0.02 and is_asked_for(site, hour), (site, hour)
        assert not has_shade(site) or not is_shaded(site, *sun_place(site, hour, declination), 0.02), (site, hour)


def check_on_plate(site, sheet):
    """The base and every line are on the plate."""
    for shape in [groups(sheet, "base")[0][0], *strokes_and_dots(sheet)]:
        assert all(0 < x < site.width and 0 < y < site.height for x, y in points(shape)), site


def check_numerals(site, sheet):
    """Each hour line has one numeral, and each numeral gives the hour of the line that's nearest."""
    face = Face(site, sheet)
    numerals = [int(text.text) for text in groups(sheet, "numerals")[0]]
    hour_lines = [[end for piece in group for end in points(piece)] for group in groups(sheet, "hour")]
    assert len(set(numerals)) == len(numerals) == len(hour_lines) > 0, site
    for text in groups(sheet, "numerals")[0]:
        center = center_of(text)
        nearest = min(hour_lines, key=lambda ends: min(dist(center, end) for end in ends))
        for end in nearest:
            assert hours_apart(number(site, face.seen(end)[1]), int(text.text)) < 0.005, (site, text.text)


def check_rules(site, sheet):
    check_page(site, sheet)
    check_table(site, sheet)
    if has_shade(site):
        check_sunshine(site, sheet)
    check_curves(site, sheet)
    check_hour_lines(site, sheet)
    check_legible(site, sheet)
    check_sunlit(site, sheet)
    check_on_plate(site, sheet)
    check_numerals(site, sheet)


def best_angles(site):
    """Returns the sun's best angle off the plate for each hour that's asked for, and for each date."""
    year = [SOLSTICE * step / 720 for step in range(-720, 721)]
    first, last = site.hours or (0, 24)
    day = [first + ((last - first) % 24 or 24) * step / 1440 for step in range(1441)]
    hours = [hour for hour in range(24) if is_asked_for(site, hour)]
    return (
        {f"{number(site, hour)}:00": max(sun_angle(site, hour, each) for each in year) for hour in hours},
        {title: max(sun_angle(site, hour, each) for hour in day) for title, each in dates(site).items()},
    )


def sunlit_in_the_open(site):
    return {title for best in best_angles(site._replace(patches=[], eaves=None)) for title in best if best[title] > 0}


def check_remarks(site, sheet, said):
    """The remarks name just what's missing from the SVG, and what's kept in a grazing sun."""

    def named_in(reason):
        return {title for line in said.splitlines() if reason in line for title in line.split(": ")[2].split(", ")}

    hours, days = best_angles(site)
    best = hours | days
    named = {title for title in days if title.startswith("Day")} | set(hours if site.hours else [])
    sunlit = {title for title, angle in best.items() if angle > 0}
    drawn = {f"{hour}:00" for hour in words(groups(sheet, "numerals")[0])} | {title for title, _ in key(sheet)}
    assert drawn <= sunlit, site
    shaded = sunlit_in_the_open(site) - sunlit if has_shade(site) else set()
    assert named_in("always in shade") == shaded, site
    assert not shaded or "always in shade" in said.splitlines()[0], site
    assert named_in("the sun isn't on the plate") == named - sunlit - shaded, site
    assert named_in("the shadow misses the plate") == sunlit - drawn, site

    lowest = min(sin(radians(site.min_angle or 15)), 0.8 * sin(radians(max(hours.values()))))
    grazed = {title for title in named & sunlit if sin(radians(best[title])) < lowest}
    assert named_in("the sun only grazes the plate") == grazed <= drawn, site


def check_dial(site, outcome):
    assert outcome.returncode == 0, (site, outcome.stderr)
    sheet = xml.fromstring(outcome.stdout)
    check_rules(site, sheet)
    check_remarks(site, sheet, outcome.stderr.decode())
    return sheet


def check_refusal(site, outcome):
    """A pointer of 5 mm fits a plate of 200 mm, unless the sun only grazes something that's named."""
    assert (outcome.returncode, outcome.stdout) == (1, b""), (site, outcome.stderr)
    hours, days = best_angles(site)
    has_sun = max(hours.values()) > 0
    is_in_shade = not has_sun and any(title in hours for title in sunlit_in_the_open(site))
    assert (b"in shade at every whole hour" in outcome.stderr) == is_in_shade, site
    assert (b"never shines" in outcome.stderr) == (not has_sun and not is_in_shade), site
    if has_sun:
        anniversaries = [angle for title, angle in days.items() if title.startswith("Day")]
        assert any(0 < angle < 5 for angle in [*hours.values(), *anniversaries]), site


def check_dial_or_refusal(site):
    outcome = run(site)
    if outcome.returncode == 0:
        check_dial(site, outcome)
    else:
        check_refusal(site, outcome)


def check_tallest(site, sheet):
    """One more millimetre is too much for the lines that are drawn within 15 degrees."""
    height = pointer_height(sheet)
    base = points(groups(sheet, "base")[0][0])
    marks = list(base)
    for group in groups(sheet, "hour") + groups(sheet, "date"):
        for line in map(points, group):
            for (x0, y0), (x1, y1) in zip(line, line[1:]):
                steps = 1 + floor(50 * dist((x0, y0), (x1, y1)))
                marks += [(x0 + (x1 - x0) * n / steps, y0 + (y1 - y0) * n / steps) for n in range(steps + 1)]
    marks = [mark for mark in marks if degrees(atan2(height, dist(mark, base[0]))) >= 15]

    borders = min(site.width, site.height) / 7
    spans = [max(axis) - min(axis) for axis in zip(*marks)]
    most = min((side - borders) / span for side, span in zip([site.width, site.height], spans))
    assert floor(height * most) == height, site
    assert run(site, f"--min-pointer={round(height) + 1}").returncode == 1


def any_wall(chance):
    angles = [chance.uniform(-90, 90), chance.uniform(0, 360), chance.uniform(-45, 90)]
    return Site(*angles, chance.randint(200, 900), chance.randint(200, 900))


def any_patch(chance):
    start, low = chance.uniform(0, 360), chance.choice([0, chance.uniform(0, 60)])
    return start, (start + chance.uniform(2, 120)) % 360, low, min(low + chance.uniform(2, 50), 90)


def test_the_pointer_is_the_tallest():
    for site in [GARDEN, Site(-34, 20, 0, 300, 300), Site(70, 180, 90, 200, 500), Site(40, 100, -30, 600, 200)]:
        check_tallest(site, sheet_for(site))


def test_any_wall_in_any_zone():
    chance, zones = random.Random(1), random.Random(2)
    for _ in range(60):
        site = any_wall(chance)._replace(longitude=zones.uniform(-180, 180), utc_offset=zones.randint(-48, 56) / 4)
        check_dial(site, run(site))


def test_a_north_wall_is_lit_at_dawn_and_dusk_and_not_between():
    north = Site(51.45, 0, 10, 400, 300)
    sheet = sheet_for(north)
    check_rules(north, sheet)
    assert len(groups(sheet, "date")[0]) == 2


def test_a_short_hour_is_a_dot():
    # At 4:00 the midsummer sun only just clears the horizon, and the line grows with the latitude. The
    # last two are 1.04 and 1.11 degrees long, or 1.40 and 1.50 mm, where twice the width is 1.43 mm.
    for latitude, has_dot in [(49.0759030, True), (49.1, True), (50.5, True), (50.6, False)]:
        site = Site(latitude, 60, 0, 400, 300)
        sheet = check_dial(site, run(site))
        assert words(groups(sheet, "numerals")[0])[0] == "4" and is_dot(groups(sheet, "hour")[0][0]) == has_dot, site


def test_the_only_hour_may_be_a_dot():
    site = Site(49.0759030, 60, 0, 400, 300, hours=(3, 4))
    check_dial(site, run(site))


def test_a_short_date_is_a_dot():
    # An anniversary with a tenth of a millimetre on the plate, and then every date seen through a slit.
    for site, dots in [
        (Site(51.45, 75, 45, 400, 300, marks=[(2, 7)], patches=[(115, 210, 0, 50)]), [False, False, True]),
        (Site(45, 180, 0, 400, 300, marks=[(2, 7)], patches=[(180.05, 179.95, 0, 90)]), [True] * 4),
    ]:
        assert [is_dot(curve[0]) for curve in groups(check_dial(site, run(site)), "date")] == dots, site


def test_any_hours_and_anniversaries():
    # Some of them have little sun or none.
    chance = random.Random(3)
    for _ in range(150):
        site = any_wall(chance)._replace(
            longitude=chance.uniform(-180, 180),
            utc_offset=chance.randint(-48, 56) / 4,
            min_angle=chance.randint(5, 60),
            hours=chance.sample(range(24), 2),
            marks=chance.sample(YEAR, chance.randint(0, 7)),
        )
        check_dial_or_refusal(site)


def test_the_pointer_is_the_tallest_behind_a_house_a_tree_or_a_hedge():
    for site in [
        GARDEN._replace(patches=[(240, 310, 0, 25)]),
        GARDEN._replace(patches=[(215, 245, 25, 40)]),
        Site(51.45, 180, 90, 400, 300, patches=[(0, 360, 0, 25)]),
    ]:
        check_tallest(site, check_dial(site, run(site)))


def test_any_shade():
    chance = random.Random(4)
    for _ in range(50):
        latitude = chance.uniform(-70, 70)
        site = Site(
            latitude,
            facing=(chance.uniform(-120, 120) + 180 * (latitude > 0)) % 360,
            tilt=chance.uniform(-10, 90),
            width=chance.randint(200, 900),
            height=chance.randint(200, 900),
            utc_offset=chance.randint(-12, 14),
            hours=chance.choice([None, chance.sample(range(24), 2)]),
            marks=chance.sample(YEAR, chance.randint(0, 2)),
            patches=[any_patch(chance) for _ in range(chance.randint(1, 6))],
            eaves=chance.choice([None, chance.uniform(10, 85)]),
        )
        check_dial_or_refusal(site)


def test_a_skyline_given_degree_by_degree():
    chance = random.Random(5)
    site = GARDEN._replace(patches=[(start, start + 1, 0, chance.uniform(5, 30)) for start in range(360)])
    check_rules(site, sheet_for(site))


def test_summer_time():
    # All round the clock, through midnight, in shade, and where hours have little sun.
    for site in [
        GARDEN,
        Site(80, 180, 90, 400, 400, longitude=15, utc_offset=1),
        Site(69.65, 0, 0, 400, 300, longitude=18.96, utc_offset=1, hours=(22, 2)),
        Site(-34.93, 0, 0, 400, 300, longitude=138.6, utc_offset=9.5, hours=(9, 15), marks=[(3, 1)]),
        Site(40.71, 0, 0, 400, 300, longitude=-74.01, utc_offset=-5, hours=(23, 7)),
        GARDEN._replace(patches=[(240, 310, 0, 25)], eaves=70, utc_offset=14),
    ]:
        site = site._replace(summer_time=True)
        check_dial(site, run(site))


def test_a_grazed_hour_leaves_no_room_in_summer_time():
    # The sun barely touches this north wall at 8:00, so naming it leaves no room, as in standard time.
    site = Site(40.71, 0, 0, 400, 300, hours=(23, 9), summer_time=True)
    check_refusal(site, run(site))


def test_each_name_runs_beside_its_curve():
    check_names(sheet_for(GARDEN._replace(marks=[(5, 2), (10, 20)])))


def test_a_name_cannot_break_the_svg():
    name = "</text><script>&\"é\x01"
    texts = words(sheet_for(GARDEN, f"--mark=05-02={name}"))
    assert name.replace("\x01", "\ufffd") + " (2 May)" in texts


def test_the_smallest_plate_has_no_room_for_a_pointer():
    assert run(GARDEN._replace(width=1, height=1), "--min-pointer=1").returncode == 1


def test_the_largest_plate_with_every_day_marked():
    site = GARDEN._replace(width=1_000_000, height=1_000_000, marks=YEAR)
    sheet = sheet_for(site)
    assert len(groups(sheet, "date")) == 366 + 3
    check_rules(site, sheet)


if __name__ == "__main__":
    for test in [value for name, value in globals().items() if name.startswith("test_")]:
        test()
