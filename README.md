# Sundial for Any Wall

Lays out a sundial on a surface facing any direction, drawing only the hours when sunlight can
reach it. It writes one SVG, at true size, with the face, a pointer to cut out and fold, and a
monthly table of corrections to clock time. It can allow for the houses, trees and eaves that shade
the wall.

## Running it

    stet build

This is for a wall in Bristol that faces a little south of west and leans back by 10 degrees:

    tmp/main --latitude 51.45 --longitude -2.59 --utc-offset 0 --facing 255 --tilt 10 \
      --width 400 --height 300 --mark '05-02=Ann & Tom' --mark 10-20=Grandpa --out dial.svg

This is for a level table in Sydney, from 9:00 to 15:00, with south at the top of the plate. At
`--tilt 90`, the sheet says which way the top has to point.

    tmp/main --latitude -33.87 --longitude 151.21 --utc-offset 10 --facing 0 --tilt 90 \
      --width 180 --height 120 --hours 9-15 --max-pointer 40 > table.svg

`tmp/main --help` lists the options. Angles are in degrees and sizes in millimetres. Measure
`--facing` from true north, not magnetic north. `--hours` can only be given once, but it may run
through midnight, so `--hours 17-7` gives a north wall its dusk and its dawn.

The pointer is the tallest, in whole millimetres, that keeps the requested marks on the plate. They
are the hour lines, the curves of the solstices and equinoxes, and your anniversaries, while the sun
is at least `--min-angle` (15) off the plate. An hour in `--hours` or a date in `--mark` is kept even
if the sun is always lower than that. Marks in the best of the plate's sunlight always have to fit
(see NOTES.md), so raising `--min-angle` past 54 changes nothing. The pointer's base has to fit too,
clear of the marks if it can be, or else with more than a sliver of each line in view. Standard error
says what was left off, and why. It also warns if the numerals are under 3 mm. An hour line that's
too short to see is shown as a dot, and so is a date's curve.

A mistyped zone spoils the table of corrections. So it warns if `--utc-offset` isn't a whole number
of quarter hours (5:45 is 5.75), or if `--longitude` is over 4 hours, or 60 degrees, from it.
**Smaller slips go unnoticed,** such as an offset that's an hour out, or a lost minus sign on
Bristol's longitude.

It exits with 1 if no dial is possible, 2 for a wrong option, and 3 if the SVG can't be written.
A closed pipe ends it quietly with 141.

## Summer time

`--summer-time` gives each hour line the next hour's number, so the noon line is 13, and the line
that was 23 is 0. **It's always one whole hour, all year round,** whenever and by however much your
clocks change. While they're back for winter, take off an hour.

- `--hours` and the remarks go by the new numbers. So `--hours 10-16 --summer-time` has the lines,
  curves and pointer of a plain `--hours 9-15`.
- `--utc-offset` is still standard time, and both tables keep their figures. The corrections then
  give summer time, and the sentence over them says so: UTC−4 for New York's `--utc-offset -5`.

## Shade

This is the wall in Bristol, with a house to its west, a tree's crown and eaves:

    tmp/main --latitude 51.45 --longitude -2.59 --utc-offset 0 --facing 255 --tilt 10 \
      --width 400 --height 300 --shade 270-310=12.5 --shade 215-245=25-40 --eaves 70 --out dial.svg

- `--shade FROM-TO=HIGH` hides the sky from bearing FROM clockwise to TO, from the horizon up to
  HIGH. Bearings are true, from 0 to 360. `350-20` runs through north, and `0-360` is all round.
- `--shade FROM-TO=LOW-HIGH` hides only from LOW up to HIGH. Heights are from 0 to 90. Either form
  can be repeated, and patches may overlap.
- `--eaves ANGLE` is the height of a level edge overhead, above 0 and below 90. The edge runs on
  without end to left and right, and hides all the sky above and behind it.

Lines and curves stop at the shade and go on beyond it, and the pointer is sized for what's left.
The sheet lists the shade, and gains a table of the hours of sun on the 15th of each month.

**The angles are seen from the plate's middle, and are taken to hold for the whole plate.** That's
nearly true of a house across the garden. Something close, such as low eaves over a tall plate,
really shades one part of the plate before another, and the dial doesn't show that.

To measure them, put your eye where the plate's middle will be.

- **Bearings.** Sight the left side of the house or tree with a compass, for FROM, and its right
  side, for TO. Correct both to true north: add the local magnetic declination if it's east, and
  subtract it if it's west.
- **Heights.** Sight its top with a clinometer, or along a protractor with a plumb line, for HIGH.
  For LOW, sight the underside of the crown. Measure up from level, even if the wall leans. Give a
  sloping roof as several patches side by side.
- **Eaves.** Look straight out along `--facing`, and sight their outer edge. With a tape, the angle
  is atan(rise / reach), where the edge is `rise` above the plate's middle and `reach` out from it,
  measured level. A rise of 1000 mm and a reach of 700 mm give 55 degrees.

## What's proved

The proofs are about how the dial is laid out, whenever the program runs to its end. Three things
limit all of them:

- They stop before the SVG and the printed remarks.
- They take the sun's position and the shadow's place as the program works them out.
- Of the options, only the plate's size, the shade, `--summer-time` and the whole hours in `--hours`
  are proved to reach the layout as they were read. For the rest, such as the latitude, `--mark` and
  the pointer's limits, that's only tested.

Each hour line and date curve is followed at 1,441 moments, called *steps*. On a date's curve they're
at most a minute apart. A *requested mark* is a shadow that has to fit, as "Running it" describes.

- **Sunlight.** Lines and curves are made only of shadows from a sun that's above the horizon and in
  front of the plate. None runs across a step that's dark, shaded or off the plate.
- **Shade.** There's no shadow when the sun is behind a patch or the eaves, or on an edge. They take
  away no other shadow, unless the sun is within a millionth of a degree of an edge.
- **The requested marks.** At every step, a requested mark is inside the plate's border, and its line
  or curve reaches it. The pointer's base is inside the border too.
- **True lines.** Each hour line and date curve was asked for, and is made of that hour's or date's
  own shadows, inside the border.
- **The base.** It can lie on any of four sides of the pointer's foot. Judged at the steps, it covers
  a requested mark only if every side would cover one. Of the sides that this leaves, it takes one
  that hides a line or curve only if they all would hide one, and an hour only if they all would hide
  an hour. A line is *hidden* if the base covers or touches it, and none of its requested marks is
  over a fortieth of the pointer's height away. NOTES.md has two exceptions, for a line and a dot at
  the foot. Measuring those distances, and finding which hours are such dots, are only tested. The
  base covers all the requested marks of an hour only if every side would cover an hour like that.
- **The pointer.** It's from `--min-pointer` to `--max-pointer`. No taller allowed one would keep the
  requested marks and the base inside the border, wherever it stood, with its base as above. The
  layout fails for lack of room only if no allowed pointer would, and for lack of sun only if no
  requested hour has a shadow at any step.
- **Numerals.** Every dial has an hour line, and no hour has two. There's one numeral for each line
  and no others, and no two have the same number. That each stands beside its own line is only tested.
- **Summer time.** With `--summer-time`, the numeral for each line is one hour ahead of that line's
  sun time. Without it, it's that sun time.
- **Hours.** `--hours` picks just the hour lines whose numbers it spans, with or without
  `--summer-time`. That it cuts the date curves and quarter lines to match is only tested.
- **The remarks.** Each is made from a list that has just the right hours and dates, of those that
  were asked for:
  - *No sun:* those with no shadow at any step. None of them is drawn.
  - *Always in shade:* those with no sun that would have some without the shade.
  - *Only grazed:* the named, sunlit ones that have to fit only because they're named.
  - *Misses the plate:* the sunlit ones that aren't found on the dial. Looking for them there is
    only tested.

## What's checked at run time

- The ranges of the options.
- That the numerals are clear of the base and of each other. They shrink until that check passes, and
  it's proved that none is placed before then. The check's own geometry is only tested, and so is
  that the shrinking ends.

## What's only tested

- The sun's position and the corrections, against published values and a second set of formulas.
- The trigonometry, and which moments belong to an hour or a date, against a model that works back
  from each shadow to the sun. That includes the sun's bearing and height, and its angle under the
  eaves.
- Reading `--shade`, `--hours` and `--mark`, refusing a second `--hours`, and listing the shade on
  the sheet.
- The bearing that the sheet gives for a level plate's top, against the way that its noon line points.
- The hours of sun, against a model that looks every five seconds.
- What lies between two steps, and between the two ends of a piece of an hour line. A model that
  knows only the rules sizes the pointer for generated walls, shade, hours, anniversaries and sizes,
  and has to agree to within 0.02 mm before rounding down.
- The border's width, and turning a shadow's place into millimetres on the page.
- The side that the base takes, against the lines that are drawn. Where several sides allow the same
  pointer, just a few examples check the choice. That some side always leaves every hour in view.
- That numerals and names are on the plate and beside their own lines, and that names are clear of
  other lettering. That a numeral is by a piece that's in view.
- That a short hour line or piece becomes a dot, as does a date whose pieces are all short, and the
  dot's size, colour and place.
- Wording and printing the remarks, which includes picking the named hours and dates from the unlit
  ones, and keeping the shaded ones out of that remark. The same goes for the warnings about the
  zone and small numerals, the advice in a refusal, and whether a refusal blames the shade.
- That `--summer-time` moves the hours in the remarks and the offset in the sentence, and changes
  nothing else but the numerals. Generated requests are run with and without it, and compared.
- That no quarter-hour line is left out.
- Writing the SVG. test/read_back.py measures some 220 of the built program's drawings. It checks the
  true size, that each stroke is sunlit and true along its whole length, that no well-lit moment is
  missing, that the lines, curves and numerals can be made out, the key's colours, every cell of the tables,
  that the cutout fits the face, and that the remarks agree with the drawing. How the names are
  turned is checked on one wall.
