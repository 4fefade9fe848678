"""A model of the sun for read_back.py. It uses other formulas than the program does."""
import calendar
from datetime import datetime, timedelta
from math import asin, atan, atan2, cos, degrees, hypot, radians, sin, tan
from statistics import mean

SOLSTICE = 23.436


def hours_apart(a, b):
    return abs((a - b + 12) % 24 - 12)


def almanac(month, day, utc_offset):
    """Returns the sun's declination at noon by the clock, and how many minutes fast it is.

    These are the Astronomical Almanac's short formulas, averaged from 2028 to 2031.
    """
    years = []
    for year in range(2028, 2032):
        if day > calendar.monthrange(year, month)[1]:
            continue
        noon = datetime(year, month, day, 12) - timedelta(hours=utc_offset)
        days = (noon - datetime(2000, 1, 1, 12)) / timedelta(days=1)
        anomaly = radians(357.528 + 0.9856003 * days)
        center = 1.915 * sin(anomaly) + 0.020 * sin(2 * anomaly)
        longitude = radians(280.460 + 0.9856474 * days + center)
        declination = degrees(asin(sin(radians(SOLSTICE)) * sin(longitude)))
        years.append((declination, 4 * (2.466 * sin(2 * longitude) - 0.053 * sin(4 * longitude) - center)))
    return [mean(column) for column in zip(*years)]


def sight(site, x, y):
    """Returns the sun's altitude, hour and declination for a shadow, in pointer heights."""
    latitude, tilt = radians(site.latitude), radians(site.tilt)
    away = cos(tilt) + y * sin(tilt)
    altitude = atan2(sin(tilt) - y * cos(tilt), hypot(x, away))
    azimuth = radians(site.facing) + atan2(x, away)
    polar = sin(latitude) * sin(altitude) + cos(latitude) * cos(altitude) * cos(azimuth)
    south = cos(latitude) * sin(altitude) - sin(latitude) * cos(altitude) * cos(azimuth)
    hour = 12 + degrees(atan2(-cos(altitude) * sin(azimuth), south)) / 15
    return degrees(altitude), hour, degrees(asin(polar))


def sun_place(site, hour, declination):
    """Returns the sun's altitude and azimuth, in radians."""
    latitude, north, turn = radians(site.latitude), radians(declination), radians(15 * (hour - 12))
    rise = sin(latitude) * sin(north) + cos(latitude) * cos(north) * cos(turn)
    south = sin(latitude) * cos(north) * cos(turn) - cos(latitude) * sin(north)
    west = cos(north) * sin(turn)
    return atan2(rise, hypot(south, west)), atan2(-west, -south)


def is_shaded(site, altitude, azimuth, margin=0):
    """Whether a sun at those angles, in radians, is at least `margin` degrees inside the shade."""
    height = degrees(altitude)
    if site.eaves and height >= degrees(atan(tan(radians(site.eaves + margin)) * cos(azimuth - radians(site.facing)))) + margin:
        return True
    aside = margin / cos(altitude)
    return any(
        low + margin <= height <= high - margin and aside <= (degrees(azimuth) - start) % 360 <= ((end - start) % 360 or 360) - aside
        for start, end, low, high in site.patches
    )


def sun_angle(site, hour, declination):
    """Returns the sun's angle off the plate, or 0 if it's below the horizon, behind the wall or shaded."""
    altitude, azimuth = sun_place(site, hour, declination)
    tilt = radians(site.tilt)
    off_plate = sin(altitude) * sin(tilt) + cos(altitude) * cos(tilt) * cos(azimuth - radians(site.facing))
    is_lit = min(sin(altitude), off_plate) > 2e-6 and not is_shaded(site, altitude, azimuth)
    return degrees(asin(min(off_plate, 1))) if is_lit else 0
