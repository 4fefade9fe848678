# Sundial for Any Wall

Lays out a sundial on a surface facing any direction, drawing only the hours when sunlight can
reach it. It writes one SVG, at true size, with the face, a pointer to cut out and fold, and a
monthly table of corrections to clock time.

## Running it

    stet build

This is for a wall in Bristol that faces a little south of west and leans back by 10 degrees:

    tmp/main --latitude 51.45 --longitude -2.59 --utc-offset 0 --facing 255 --tilt 10 \
      --width 400 --height 300 --mark '05-02=Ann & Tom' --mark 10-20=Grandpa --out dial.svg

This is for a level table in Sydney, from 9:00 to 15:00, with south at the top of the plate:

    tmp/main --latitude -33.87 --longitude 151.21 --utc-offset 10 --facing 0 --tilt 90 \
      --width 180 --height 120 --hours 9-15 --max-pointer 40 > table.svg

`tmp/main --help` lists the options. Angles are in degrees and sizes in millimetres. Measure
`--facing` from true north, not magnetic north.

The pointer is the tallest, in whole millimetres, that keeps the requested marks on the plate. They
are the hour lines, the curves of the solstices and equinoxes, and your anniversaries, while the sun
is at least `--min-angle` (15) off the plate. An hour in `--hours` or a date in `--mark` is kept even
if the sun is always lower than that. Standard error says what was left off, and why.

It exits with 1 if no dial is possible, 2 for a wrong option, and 3 if the SVG can't be written.

## What's proved

- A shadow exists only if the sun's height, as the program works it out, is above both the horizon
  and the plate. A dial's lines hold nothing but shadows.
- Given the requested marks, the pointer is an allowed size, and keeps them and its own base inside
  the plate's border. No taller allowed pointer with that base would, wherever it stood, and a dial
  is refused for lack of room only if none would.
- No hour has two lines, each hour line gets exactly one numeral, and there are no other numerals.

## What's only tested

- The sun's position and the corrections, against published values.
- The trigonometry, against a model that works back from each shadow to the sun.
- Finding the requested marks, and that the drawn lines cover them and stay on the plate.
- That numerals and names are on the plate and clear of each other.
- Writing the SVG. test/read_back.py measures the built program's drawings, and checks the sunlight,
  the numerals, the pointer's height, and that the cutout fits the face.

The ranges of the options are checked at run time.
