# Notes

README.md says what the pointer, its foot and its base are, and which marks are requested.

## Rules that must always hold
1. **Darkness.** No mark is drawn for a moment when the sun is below the horizon, behind the wall,
   or behind something that I told it about. Such a moment is dark in every rule, and lines and
   curves stop at it and go on beyond it. The sun is its centre, without refraction. It's dark too
   when it's exactly on the horizon, in the wall's plane or on an edge of the shade, and straight
   overhead is in any patch that reaches 90.
2. **The plate.** Every mark that I asked for is on the plate, and so is the pointer's base.
3. **The base** lies above the foot, below it or to either side. It avoids each of these faults in
   turn, unless all the sides that are left have it:
   1. covering a requested mark
   2. covering all the requested marks of an hour
   3. hiding an hour's line
   4. hiding any line or curve.

   So a side that covers no mark wins, even if a short line then lies along a wing. Of the sides
   that remain, it takes the one that allows the tallest pointer, however much that one covers, and
   then the one with the fewest marks near the foot. It may cover quarter-hour lines, or just clip a
   line between two of its marks.

   The base *hides* a line or a curve that it covers or touches, if no requested mark on any of its
   pieces is over a fortieth of the pointer's height away. A mark within 0.0003 of that height
   touches it. Every side meets the foot, so a line that's all within a fortieth of the foot is
   hidden only if some of it is covered. An hour's dot that falls within the larger dot at the foot
   is hidden only if all of its line is covered. For that, the dots' sizes are judged at the pointer
   that the marks alone would allow.
4. **The pointer** is the tallest allowed size that keeps to rules 2, 3 and 6, and I'm refused for
   lack of room only if no size does. So a west wall at latitude 51.45, 400 by 300, gets 72 mm,
   where 77 mm would fit with its base over some lines. The pointer that I cut out is the one that
   the face was drawn for.
5. **Numerals.** Every dial that I'm given has at least one numbered hour. Each hour is numbered
   exactly once, where I can read it, however many pieces its line has.
6. **Dots.** Each numeral has a line or a dot that I can see, and each date in the key has a curve
   or a dot that's big enough to see. A piece of an hour line that's shorter than twice its width,
   even one of no length, is a round dot. So is each piece of a date's curve if they're all that
   short, where one that runs through midnight is one piece. Quarter lines get no dots.

   A dot has its line's colour, and is twice its width across. Its centre is the mark, and is on the
   piece's middle, or if the base covers that, on the end that's out from under the base.
7. **Truth.** The tip's shadow falls on the line of the hour and the curve of the date, and the
   table turns that hour into clock time.
8. **Summer time.** With `--summer-time`, each numeral is one hour ahead of the sun time on its
   line. Without it, each numeral is that sun time.
9. **Remarks.** An hour or a date that a remark says is missing is never drawn. Each one that I
   asked for, and that's sunlit but isn't drawn, is named in a remark.

## Other rules

### The layout
- Marks also have to fit while the sine of the sun's angle over the plate is at least four fifths of
  its best at any step. That goes for the dial as a whole, and for each hour or date that's named.
- Beyond the requested marks, lines and curves run on as far as the sunlight and the plate allow. So
  an hour or a season that isn't named, and that only has a low sun, is drawn if it happens to fall
  on the plate.
- The program chooses where the pointer stands. It sizes it for the part of the plate inside the
  border, which is a fourteenth of the shorter side. No size is over a kilometre.
- `--hours` also cuts the date curves.
- Dates are averaged over the leap cycle from 2028 to 2031, and each uses the sun's declination at
  noon, standard time. So a curve also serves the matching date on the other side of the solstice.

### The sheet
- The lines are for local sun time, on a 24-hour clock, with faint unnumbered ones at the quarters.
- A numeral is beside an end of one of its line's pieces that's at least partly out from under the
  base. If it has no room at either end of the line, it stands beside the base. Numerals shrink
  until they're apart, with no least size.
- A curve with no room for its name gets just its date, or else only its colour in the key. The
  colours repeat after six anniversaries.
- Each date is drawn over those before it in the key, and hours are drawn over dates. So where two
  curves or dots are in the same place, only the last one's colour shows.
- The corrections are for the 5th, 15th and 25th of each month, and allow for the longitude.
- The table "Hours of sun" ignores `--hours`. It has one decimal place, and is right to within 0.1.
- The top of a level plate is the side opposite `--facing`. At `--tilt 90` exactly, "Wall" gives
  that bearing, from 0 up to but not including 360, on a line before any shade.

### Remarks and refusals
- A named hour or date with no sun is left off, with a remark, and the dial is still made. Any hour
  or date that was asked for, named or not, and that would have sun but for the shade, gets the
  remark "always in shade" and no other.
- That remark comes first, and then the others on hours and dates, which each list their hours
  upward from 0:00. If a dial is made, any warnings follow: on `--utc-offset`, on `--longitude`, and
  last on numerals whose font size in the SVG is under 3 mm.
- The warning on `--longitude` measures the short way round to the meridian of `--utc-offset`, at 15
  degrees an hour, with or without `--summer-time`.
- If no requested whole hour has any sun, there's no dial. If the shade took the last one, the
  refusal says so, and nothing else is said.
- A refusal for lack of room advises fewer `--hours` if they were given, and only then.
- A second `--hours` is refused as a wrong option, before anything else is looked at. Any other
  option that takes one value keeps the last that it's given.
