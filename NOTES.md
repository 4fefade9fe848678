# Notes

## Open questions about the spec
- Should the base rather cover a mark than touch a short line? Where the only sides that cover no
  mark each touch a line and leave just a sliver of it, the two halves of rule 3 clash. The first half
  wins, so the line lies right by the base, but none of it is covered. Noon runs along a wing with
  `--latitude 3 --facing 45 --tilt 90 --shade 0-360=79 --shade 113-186=90 --mark 01-12`.

## Rules that must always hold
1. No mark is drawn for a moment when the sun is below the horizon, behind the wall, or behind
   something that I told it about.
2. Every mark that I asked for is on the plate, and so is the pointer's base.
3. The base covers a mark only if it would on all four sides of the foot, and the same goes for
   hiding a whole line or curve, or all but a sliver of it. The pointer is the tallest allowed size
   that keeps to that and to rules 2 and 7, on whichever side, and I'm refused for lack of room only
   if no size does. Only the marks that the sun really reaches count.
4. Each hour is numbered exactly once, where I can read it, however many pieces its line has.
5. The dial tells the truth: the tip's shadow falls on the line of the hour and the curve of the
   date, and the table turns that hour into clock time.
6. The pointer that I cut out is the one that the face was drawn for.
7. Every dial that I'm given has at least one numbered hour, and each numeral has a line or a dot
   that I can see.
8. An hour or a date that a remark says is missing is never drawn. Each one that I asked for, and
   that's sunlit but isn't drawn, is named in a remark.
9. With `--summer-time`, each numeral is one hour ahead of the sun time on its line. Without it,
   each numeral is that sun time.
10. Every date in the key has a curve or a dot that's big enough to see.

## Other rules
- The requested marks are the hour lines and date curves while the sun is at least `--min-angle` off
  the plate, since a shadow grows without end as the sun sinks to the plate's own plane. Beyond
  that, they run on as far as the sunlight and the plate allow.
- The allowed sizes are whole millimetres, from `--min-pointer` to `--max-pointer`.
- The plate has a border for the numerals, and the pointer is sized for the part inside it.
- A shorter pointer is taken to keep the marks clear of its base. A west wall at latitude 51.45, 400
  by 300, gets 72 mm, where 77 mm would fit with its base over some lines. If every side covers
  something, the tallest pointer wins, though a shorter one might cover less.
- When a side is chosen, a line or curve that the base covers or touches counts as hidden, unless
  one of its requested marks is over a fortieth of the pointer's height away from the base. A mark
  within 0.0003 of that height touches it. Every side meets the foot, so a line that's all within a
  fortieth of the foot is hidden only by a side that covers some of it.
- The base hides the whole of a line only if it hides all of its pieces. So when no side is clear,
  it may hide one whole piece, and the numeral then goes by a piece that's in view.
- If the base would hide a whole line on every side, it hides a date's curve and not an hour, even
  if the pointer is then shorter. If it would hide an hour on every side, it leaves a sliver of each.
- The lines are for local sun time, on a 24-hour clock, with faint unnumbered ones at the quarters.
- With `--summer-time`, each hour line has the next hour's number, all year round, and 23 becomes 0.
  `--hours` and the remarks go by those numbers. A remark lists its hours upward from 0:00.
- An hour line, or a piece of one, that's shorter than twice its own width, even one of no length,
  is a round dot. The dot has the hour lines' colour, is twice their width across, and is centred on
  the piece's middle. Its centre is the mark, and it counts as that hour's line. Quarter lines get
  none.
- If the base covers that middle, the dot is centred on the end that's in view.
- In placing a dot or a numeral, any part of a piece that's out from under the base is in view.
- An hour's dot that falls within the larger dot at the pointer's foot counts as in view, unless
  all of its line is under the base. The dots' sizes are judged at the pointer that the marks alone
  would allow.
- If every piece of a season's or an anniversary's curve is shorter than twice its width, each is
  such a dot, in the curve's colour. A piece that runs through midnight is one piece. Hours are drawn
  over dates, so an hour's dot covers a date's that's in the same place.
- The table is for the 5th, 15th and 25th of each month. It allows for the longitude and gives
  standard time, so summer time is the reader's to add. With `--summer-time` the same figures give
  summer time, and the sentence over them has `--utc-offset` plus one.
- An `--utc-offset` that isn't a multiple of 0.25 gets a warning. So does one whose meridian, at 15
  degrees an hour, is over 60 degrees from `--longitude` the short way round, with or without
  `--summer-time`. They come in that order, after the remarks on hours and dates and before the one
  on small numerals, and only if a dial is made. It's the same dial.
- The sun is its centre, without refraction. One that's exactly on the horizon, or in the wall's
  plane, counts as dark.
- A moment when the sun is behind a `--shade` patch or the `--eaves` counts as dark in every rule.
  A sun that's exactly on an edge is shaded, and straight overhead is in any patch that reaches 90.
- Hour lines, quarter lines and date curves stop at the shade and go on beyond it. Every sunlit
  piece on the plate is drawn, and an hour's numeral is beside an end of one of its pieces.
- Dates are averaged over the leap cycle from 2028 to 2031, and each uses the sun's declination at
  noon, standard time. So a curve also serves the matching date on the other side of the solstice.
- The sun is followed in 1,440 steps along each hour line and date curve, so sunlight or shade
  that falls between two steps may be missed. The sun's best height over the plate is the best at a
  step.
- Marks also have to fit while the sine of the sun's angle over the plate is at least four fifths of
  its best. That goes for the dial as a whole, and for each hour or date that's named.
- An hour or a season that isn't named, and that only has a low sun, is drawn if it happens to fall
  on the plate. Otherwise it's left off, with a remark.
- A named hour or date with no sun is left off, with a remark, and the dial is still made. If no
  requested whole hour has any sun, there's no dial.
- An hour or a date that was asked for, named or not, and that would have sun but for the shade,
  gets the remark "always in shade" and no other. That remark comes first. If the shade takes the
  last requested whole hour, the refusal says so, and nothing else is said.
- With `--shade` or `--eaves`, "Wall" lists each patch and the eaves. The table "Hours of sun" then
  gives how long the plate is sunlit on the 15th of each month, whatever `--hours` says. It has one
  decimal place, and is right to within 0.1.
- `--hours` also cuts the date curves, and may run through midnight, as in `20-4`.
- A second `--hours` is refused as a wrong option, before anything else is looked at. Any other
  option that takes one value keeps the last that it's given.
- A refusal for lack of room advises fewer `--hours` if they were given, and only then.
- The border is a fourteenth of the plate's shorter side. No size is over a kilometre.
- The top of a level plate is the side opposite `--facing`. At `--tilt 90` exactly, "Wall" gives
  that bearing, from 0 up to but not including 360, on a line before any shade.
- The program chooses where the pointer stands. Its base goes above the foot, below it or to either
  side. If several allow the same pointer, it takes the one with the fewest marks near the foot.
  It may cover quarter-hour lines, or just clip a line between two of its marks.
- A numeral that has no room at either end of its line stands beside the base.
- Numerals shrink until they're apart, with no least size. If their font size in the SVG is under
  3 mm, the dial is still made, and the last remark warns of it.
- A curve with no room for its name gets just its date, or else only its colour in the key. The
  colours repeat after six anniversaries.
- Names may be tiny with no warning, and another curve may lie between a name and its own. A curve
  may run through a numeral.
- The remark on what misses the plate advises a lower `--min-angle`, even if that ends in a refusal.
- Where dates share a curve, as a solstice and an anniversary on that day do, only the colour of the
  last in the key shows.
