# Sundial for Any Wall

This program designs a sundial for a wall that faces any way and leans by any amount, or for a level
table. You tell it where you live, which way the wall faces and how large the dial is to be. It
draws one SVG, at true size, with everything that you need to make the dial and to read it. It draws
only the hours when sunlight can reach the wall, and it can allow for houses, trees and eaves.

## The parts of the dial

- The **plate** is the flat board that goes on the wall, and the **face** is what's drawn on it. The
  face has a numbered **hour line** for each hour. It has a **date curve** for each solstice, for
  the equinoxes and for each anniversary that you choose. A line or a curve that's too short to see
  is drawn as a dot.
- The **pointer** is a spike of folded card that stands straight out from the plate. The shadow of
  its tip shows the hour and the date.
- The pointer's **foot** is the spot on the plate right under its tip. It's a dot on the face.
- The pointer's **base** is the triangle by which it's glued down, between its two **wings**. It's
  grey on the face, and has one corner at the foot.

## Making a dial

Build the program, and then run it. This example is for a wall in Bristol that faces a little south
of west and leans back by 10 degrees. The plate is 400 by 300 mm, and there are two anniversaries.

    stet build
    tmp/main --latitude 51.45 --longitude -2.59 --utc-offset 0 --facing 255 --tilt 10 \
      --width 400 --height 300 --mark '05-02=Ann & Tom' --mark 10-20=Grandpa --out dial.svg

It saves dial.svg, and prints one remark on standard error:

    sundial: sunlit, but the shadow misses the plate unless --min-angle is lower: 11:00

That isn't a failure. The sun only skims this wall at 11:00, so the shadow is too long for the
plate, and that hour is left off. Open dial.svg in a browser, and you'll see the face, with the
hours from 12 to 20. Below it are a table of corrections to clock time, a pointer that's 70 mm tall,
and a key to the dates.

For your own wall, change the numbers. Angles are in degrees, and sizes are in millimetres. South
latitudes and west longitudes are negative, and `--utc-offset` is for standard time. Measure
`--facing` clockwise from true north, not magnetic north, so that a south wall faces 180.
`tmp/main --help` lists all the options.

### From the SVG to the wall

1. Print the SVG at full size, and not scaled to fit the page. The example's sheet is about 433 by
   597 mm, so it needs a large printer, or several pages taped together. Check with a ruler that the
   face has the width and height that you asked for.
2. Glue the face to a flat board of the same size, or trace it onto one.
3. Cut the pointer out of card, and fold it away from you on each dashed line.
4. Glue its two tabs side by side on the grey triangle, with the upright fold on the dot.
5. Fix the plate flat against the wall, with its top edge level. Paper and card need protecting from
   the rain.
6. Read the hour and the date where the shadow of the tip falls. The hour is sun time, so add the
   minutes that the table gives for the nearest date. That gives standard time, so add your summer
   time too while the clocks are forward.

On 15 July, the example's table says +16. So when the shadow is on the line for 15, it's 15:16 in
standard time, and 16:16 on a Bristol clock.

### A level table

A level plate has `--tilt 90`, and its sheet says which way the top edge has to point. This one is
in Sydney, runs from 9:00 to 15:00, and has south at the top. Without `--out`, the SVG is printed.

    tmp/main --latitude -33.87 --longitude 151.21 --utc-offset 10 --facing 0 --tilt 90 \
      --width 180 --height 120 --hours 9-15 --max-pointer 40 > table.svg

## How the pointer is sized

A taller pointer makes a larger dial, but throws longer shadows. A shadow also grows without end as
the sun sinks toward the plate's own plane, so no plate can hold them all. The shadows that have to
fit are called the **requested marks**. They're the points of the hour lines and date curves while
the sun is at least `--min-angle` off the plate, which is 15 degrees unless you change it.

The pointer is the tallest, in whole millimetres from `--min-pointer` to `--max-pointer`, that keeps
those marks and its own base on the plate. The base goes on a side of the foot that's clear of the
marks if there is one, even if that takes a shorter pointer.

- `--hours 9-17` draws just those hours. It can only be given once, but it may run through midnight,
  so `--hours 17-7` gives a north wall its dusk and its dawn.
- An hour in `--hours` or a date in `--mark` is *named*. If it has any sun, it's kept, even if that
  sun is always lower than `--min-angle`.
- The marks in the best of the plate's sunlight always have to fit, so raising `--min-angle` past 54
  changes nothing. NOTES.md gives that rule, and the program's other fine points.

## Remarks, warnings and exit codes

Remarks on standard error say which hours and dates were left off, and why. There's also a warning
if the numerals are under 3 mm. Neither stops the dial from being made.

A mistyped zone spoils the table of corrections. So the program warns if `--utc-offset` isn't a
whole number of quarter hours (5:45 is 5.75), or if `--longitude` is over 4 hours, or 60 degrees,
from it. **Smaller slips go unnoticed,** such as an offset that's an hour out, or a lost minus sign
on Bristol's longitude.

The program exits with 1 if no dial is possible, 2 for a wrong option, and 3 if the SVG can't be
written. A closed pipe ends it quietly with 141.

## Summer time

`--summer-time` gives each hour line the next hour's number, so the noon line is 13, and the line
that was 23 is 0. **It's always one whole hour, all year round,** whenever and by however much your
clocks change. While they're back for winter, take off an hour.

- `--hours` and the remarks go by the new numbers. So `--hours 10-16 --summer-time` has the lines,
  curves and pointer of a plain `--hours 9-15`.
- `--utc-offset` is still standard time, and both tables keep their figures. The corrections then
  give summer time, and the sentence over them says so: UTC−4 for New York's `--utc-offset -5`.

## Shade

This is the wall in Bristol again, with a house to its west, a tree's crown and eaves:

    tmp/main --latitude 51.45 --longitude -2.59 --utc-offset 0 --facing 255 --tilt 10 \
      --width 400 --height 300 --shade 270-310=12.5 --shade 215-245=25-40 --eaves 70 --out dial.svg

- `--shade FROM-TO=HIGH` hides the sky from bearing FROM clockwise to TO, from the horizon up to
  HIGH. Bearings are true, from 0 to 360. `350-20` runs through north, and `0-360` is all round.
- `--shade FROM-TO=LOW-HIGH` hides only from LOW up to HIGH. Heights are from 0 to 90. Either form
  can be repeated, and patches may overlap.
- `--eaves ANGLE` is the height of a level edge overhead, above 0 and below 90. The edge runs on
  without end to left and right, and hides all the sky above and behind it.

Lines and curves stop at the shade and go on beyond it, and the pointer is sized for what's left.
The sheet lists the shade, and gains a table of the hours of sun on the 15th of each month.

**The angles are seen from the plate's middle, and are taken to hold for the whole plate.** That's
nearly true of a house across the garden. Something close, such as low eaves over a tall plate,
really shades one part of the plate before another, and the dial doesn't show that.

To measure them, put your eye where the plate's middle will be.

- **Bearings.** Sight the left side of the house or tree with a compass, for FROM, and its right
  side, for TO. Correct both to true north: add the local magnetic declination if it's east, and
  subtract it if it's west.
- **Heights.** Sight its top with a clinometer, or along a protractor with a plumb line, for HIGH.
  For LOW, sight the underside of the crown. Measure up from level, even if the wall leans. Give a
  sloping roof as several patches side by side.
- **Eaves.** Look straight out along `--facing`, and sight their outer edge. With a tape, the angle
  is atan(rise / reach), where the edge is `rise` above the plate's middle and `reach` out from it,
  measured level. A rise of 1000 mm and a reach of 700 mm give 55 degrees.

## What's proved

The compiler proves the rules below for every request, whenever the program runs to its end. They're
about how the dial is laid out, and four things limit all of them:

- They stop before the SVG is written and the remarks are printed.
- They take the sun's position and the shadow's place as the program works them out.
- The program looks at each hour line and date curve at 1,441 moments, called *steps*, which are at
  most a minute apart on a curve. Sunlight or shade that falls between two steps may be missed.
- The plate's size, the shade, `--summer-time` and the whole hours in `--hours` are proved to reach
  the layout as they were read. For the other options, such as the latitude, `--mark` and the
  pointer's limits, that's only tested.

**Sunlight and shade.** Lines and curves are made only of shadows from a sun that's above the
horizon and in front of the plate. There's no shadow when the sun is behind a patch or the eaves, or
on an edge of one. The shade takes away no other shadow, unless the sun is within a millionth of a
degree of an edge. No line or curve runs across a step that's dark, shaded or off the plate.

**The lines.** Each hour line and date curve was asked for, and is made of that hour's or date's own
shadows. They're all inside the plate's border, and so is the base. At every step, a requested mark
is inside the border too, and its line or curve reaches it.

**The base.** The base can lie above the foot, below it, or to its left or right. The program takes
a side where it does the least harm to the requested marks at the steps. These are the harms, worst
first, and each decides only between sides that tie on the ones before it:

1. The base covers a mark.
2. It covers all the marks of one hour.
3. It hides an hour line.
4. It hides any line or curve.

So the base covers a mark only if it would on all four sides, and the same goes for covering a whole
hour. To *hide* a line is to cover or touch it, and leave no more than a sliver in view. A sliver
gets no farther from the base than a fortieth of the pointer's height, or 1.75 mm in the first
example. Every side meets the foot, so a short line or a dot that's right there isn't hidden just by
being touched, as NOTES.md explains. Measuring the distances, and finding which hours are such dots,
are only tested.

**The pointer.** Its height is from `--min-pointer` to `--max-pointer`. No taller allowed pointer
would keep the requested marks and the base inside the border, wherever it stood, with its base on a
side of least harm. The layout fails for lack of room only if no allowed pointer would. It fails for
lack of sun only if no requested hour has a shadow at any step.

**The hours.** Every dial has an hour line, and no hour has two. There's one numeral for each line
and no others, and no two have the same number. With `--summer-time`, each is one hour ahead of its
line's sun time, and without it, it's that sun time. Either way, `--hours` picks just the lines
whose numbers it spans.

**The remarks.** Each remark is made from a list that has just the right hours and dates, of those
that were asked for:

- The ones with *no sun* have no shadow at any step, and none of them is drawn.
- The ones that are *always in shade* have no sun, but would have some without the shade.
- The ones that the sun *only grazes* are sunlit, and have to fit only because they're named.
- The ones that *miss the plate* are sunlit, but aren't found on the dial. Looking for them there is
  only tested.

## What's checked on every run

The program checks the ranges of its options. It also checks that the numerals are clear of the base
and of each other, and shrinks them until they are. It's proved that none is placed before that
check passes. The check's own geometry is only tested, and so is that the shrinking ends.

## What's only tested

These jobs are tested on examples and on generated walls, but aren't proved.

**The sun and its shadow.** The sun's position and the corrections are compared with published
values and with a second set of formulas. A model works back from each shadow to the sun, which
tests the trigonometry, the angles of the shade, and which moments belong to an hour or a date. The
hours of sun are compared with a model that looks every five seconds.

**The layout.** A model that knows only the rules sizes the pointer too, and has to agree to within
0.02 mm before rounding down. It tests the border's width, and what lies between two steps. The
base's side is checked against the lines that are drawn, and so is that some side always leaves
every hour in view. Where several sides allow the same pointer, just a few examples check the
choice. Tests also check that no quarter-hour line is left out, and that `--hours` cuts those lines
and the date curves.

**The face.** Tests check that a shadow lands at the right place on the page, and that a line or a
curve that's too short becomes a dot of the right size, colour and place. They check that numerals
and names are on the plate and beside their own lines, that a numeral is by a part of its line
that's in view, and that names are clear of other lettering.

**The command.** Tests run the whole program to check how it reads its options, and how it words and
picks each remark, warning and refusal. They check the shade that the sheet lists, and that a level
plate which is laid as the sheet says has its noon line toward the pole. Generated requests are run
with and without `--summer-time`, which must change only the numerals, the hours in the remarks and
the sentence over the corrections.

**The SVG.** test/read_back.py measures over 200 of the built program's drawings. It checks their
true size, that each stroke is sunlit and true along its whole length, and that no well-lit moment
is missing. It also checks that the face can be made out, that the key, the tables and the remarks
agree with it, and that the cutout fits it. How the names are turned is checked on just one wall.

## Working on the program

`stet prove --thorough` proves the claims, and `stet test --thorough --scripts` runs all the tests.
SPEC.md is the owner's brief, and NOTES.md has the rules that the program keeps.

A run starts in src/main.stet. marks.stet picks the requested marks, base.stet chooses the base's
side, and dial.stet sizes the pointer and finds the lines. sheet.stet then draws them. The tests of
the whole command are in main.tests and main_*.tests, and the others are beside their modules.
