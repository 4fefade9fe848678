# Sundial for Any Wall

Lays out a sundial on a surface facing any direction, drawing only the hours when sunlight can
reach it. It writes one SVG, at true size, with the face, a pointer to cut out and fold, and a
monthly table of corrections to clock time.

## Running it

    stet build

This is for a wall in Bristol that faces a little south of west and leans back by 10 degrees:

    tmp/main --latitude 51.45 --longitude -2.59 --utc-offset 0 --facing 255 --tilt 10 \
      --width 400 --height 300 --mark '05-02=Ann & Tom' --mark 10-20=Grandpa --out dial.svg

This is for a level table in Sydney, from 9:00 to 15:00, with south at the top of the plate:

    tmp/main --latitude -33.87 --longitude 151.21 --utc-offset 10 --facing 0 --tilt 90 \
      --width 180 --height 120 --hours 9-15 --max-pointer 40 > table.svg

`tmp/main --help` lists the options. Angles are in degrees and sizes in millimetres. Measure
`--facing` from true north, not magnetic north.

The pointer is the tallest, in whole millimetres, that keeps the requested marks on the plate. They
are the hour lines, the curves of the solstices and equinoxes, and your anniversaries, while the sun
is at least `--min-angle` (15) off the plate. An hour in `--hours` or a date in `--mark` is kept even
if the sun is always lower than that. Marks in the best of the plate's sunlight always have to fit
(see NOTES.md), so raising `--min-angle` past 54 changes nothing. The pointer's base has to fit too,
clear of the marks if it can be. Standard error says what was left off, and why.
It also warns if the numerals are under 3 mm. An hour line that's too short to see is shown as a dot.

It exits with 1 if no dial is possible, 2 for a wrong option, and 3 if the SVG can't be written.
A closed pipe ends it quietly with 141.

## What's proved

The proofs run from the request to the laid-out dial, and stop before the SVG. They take the sun's
position and its shadow as the program works them out, and are about calls that return. A *step* is
one of the 1,441 moments at which an hour line or a date curve is followed.

- **Sunlight.** A shadow exists only if the sun is above both the horizon and the plate. A dial's
  lines hold nothing but shadows, and no stretch of a date curve bridges a step that's dark or off
  the plate.
- **The requested marks.** At each step, a shadow that NOTES.md calls requested falls inside the
  plate's border. If it's a date's, it's a point of that date's curve. If it's an hour's, that hour
  has a line, which runs from its first shadow on the plate to its last, even if those are the same
  point. The base is inside the border too.
- **True lines.** Each hour line and date curve was asked for, and is made of shadows of that hour or
  date that are inside the border.
- **The base.** It covers a step's requested mark only if it would cover a requested mark on all
  four sides of the foot. It covers all of an hour's or a date's requested marks only if, on each
  side, it would cover some hour's or date's at every step. What's left in view may be very little.
- **The pointer.** The dial that's drawn is for `--width` and `--height`, and its pointer is from
  `--min-pointer` to `--max-pointer`. No taller allowed pointer would keep the requested marks and
  the base inside the border, wherever it stood, with its base on any side that those rules allow.
  A dial is refused for lack of room only if no such pointer would, and for lack of sun only if no
  requested hour has a shadow at any step.
- **Numerals.** Every dial has an hour line. No hour has two lines, each hour line gets exactly one
  numeral, and there are no other numerals.
- **The lists behind the remarks.** Of the hours and dates that were asked for, those listed as unlit
  are just the ones with no shadow at any step, and none of them has a line. Those listed as missing
  the plate are just the rest that have no line. Those listed as grazed are just the named, sunlit
  ones that would have no requested mark if they weren't named.

## What's checked at run time

- The ranges of the options.
- That the numerals are clear of the base and of each other. They shrink until that check passes, and
  it's proved that none is placed before then. The check's own geometry is only tested, and so is
  that the shrinking ends.

## What's only tested

- The sun's position and the corrections, against published values and a second set of formulas.
- The trigonometry, and which moments belong to an hour or a date, against a model that works back
  from each shadow to the sun.
- What lies between two steps, and between the two ends of an hour line. A model that knows only the
  rules sizes the pointer for generated walls, hours, anniversaries and sizes, and has to agree to
  within 0.02 mm before rounding down.
- The border's width, and turning a shadow's place into millimetres on the page.
- The side that the base takes, against the lines that are drawn. Where several sides allow the same
  pointer, just a few examples check the choice.
- That numerals and names are on the plate and beside their own lines, and that names are clear of
  other lettering.
- That a short hour line becomes a dot, and the dot's size, colour and place.
- Wording and printing the remarks, which includes picking the named hours and dates from the unlit
  ones. The same goes for the warning about small numerals, and the advice in a refusal.
- The quarter-hour lines, and that the other options reach the dial.
- Writing the SVG. test/read_back.py measures some 170 of the built program's drawings. It checks the
  true size, that each stroke is sunlit and true along its whole length, that no well-lit moment is
  missing, that the lines and numerals can be made out, the key's colours, every cell of the table,
  that the cutout fits the face, and that the remarks agree with the drawing. How the names are
  turned is checked on one wall.
