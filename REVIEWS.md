# Reviews

## 7 January 2027, at 3a56fd9 (second review)

**One bug was found.** Add `--longitude 0 --utc-offset 0 --width 400 --height 300` to each input.

### Bug: the base hides the whole noon line, though three other sides would hide no line
- **Input:** `--latitude 51.45 --facing 180 --tilt 50 --shade 170-190=50`
- **The right answer** has the base on another side, and the line for 12 in view. Rule 3 in NOTES.md
  lets the base hide a whole line only if it would on all four sides, and rule 7 gives each numeral a
  line or a dot that can be seen. With `--shade 170-190=50.1`, the program does put the base above
  the foot, with the same pointer of 47 mm, and numerals of 11.2 mm.
- **What it did:** it exits with 0, and says nothing of 12:00. The line for 12 runs from the foot at
  (200, 109.075) to (200, 119.053), and the base's other corners are (188.25, 120.825) and (211.75,
  120.825). So once the pointer is glued on, none of that 10 mm line is in view, and the 12 numbers
  nothing. All the numerals are 3.8 mm. This isn't the first review's question 5, where some of the
  line was out from under the base.
- **Two more that lose the noon line:** a tree's crown, with `--latitude 51.45 --facing 180 --tilt 25
  --shade 170-190=25-65`, and a level table, with `--latitude 12 --facing 0 --tilt 90 --shade
  150-210=90`. Of 3,000 level plates like that one, at latitudes 10 to 22 with a patch to the south
  that reaches 90, 1,295 had a whole line hidden when some side would hide none.
- **It can take an anniversary too, away from the foot.** With `--latitude 1 --facing 335 --tilt 90
  --shade 200-240=85 --shade 0-360=79 --mark 02-28 --mark 09-09`, all 103 mm of 28 February's curve
  is under the base, with one end on its edge. Again, the other three sides would hide no line.

### What was tried
- About 9,000 leaning and level plates with shade near the foot, measured for hidden lines. That
  found the bug.
- 96 dials at 12 places with awkward zones, such as Kiritimati, Chatham, Kashgar and Nepal, read
  against a third model of the sun for 2027 and 2040. Dial and table kept within a minute of the clock.
- 16,000 requests on long, thin, small and large plates, with shadows cast onto the SVG to look for
  missing lines. None was missing, and nothing panicked or hung.
- 3,000 requests mirrored east to west and north to south, with patches split and repeated, and with
  other sizes and limits. The pointers, hours and hours of sun agreed as they should.
- 260 sheets with names in several scripts, measured in a browser. No text ran off the plate or the
  page, and none overlapped below the face. Control characters in a name still give well-formed SVG.
- Odd spellings of numbers and dates, and a full or closed standard output or standard error.

### For the owner to decide
None of these breaks a rule as it's written.

1. **Should the sheet say which way a level plate points?** For README.md's table in Sydney, it says
   only "facing 0° from true north, leaning 90° back", and the face has no north mark. The top has
   to point south, and someone with just the sheet could well turn it north.
2. **Should an unlikely zone get a remark?** In Nepal (`--latitude 27.7 --longitude 85.3`),
   `--utc-offset 5:45` is refused as not a number. `5.45` is taken, the sheet says "UTC+5.45", which
   looks right, and the table is 18 minutes out. New York with `--longitude 74 --utc-offset -5`, its
   minus sign forgotten, gets corrections of about −590 minutes without a word.
3. **Should tiny names get a warning, as numerals do?** `--latitude 63.4 --facing 180 --tilt 90 --mark
   12-25=Christmas` has numerals of 11.8 mm, and names of 1.65 mm.
4. **Should a name keep to its own curve?** With `--latitude 51.45 --facing 180 --mark 04-20=Ann --mark
   04-22=Tom --mark 04-24=Flo`, Flo's curve lies between Tom's name and Tom's curve. Only the colour
   tells, and a black and white print loses that.
5. **Should a remark advise a lower `--min-angle` when that won't help?** `--latitude 51.45 --facing
   181` does so for 18:00. Lowering it shrinks the pointer from 48 mm to 5 mm with the same remark,
   and at 1.6 the dial is refused.

## 7 January 2027, at b11aaac (with --summer-time)

**No bug was found.**

### What was tried
- 6,000 requests with round and extreme values: the poles, the equator, the tropics, polar and level
  plates, and shade whose edges the sun just touches. Each went through the checks of
  test/read_back.py, which disagreed with 71. Of those, 70 were ties that its model takes the other
  way, with the sun exactly on an edge or at `--min-angle`. In the other, a date's sun only grazed
  the plate, and the model found none.
- 1,275 east, west and polar dials where an hour's best sun is exactly at `--min-angle`. None lost
  that hour.
- 25,000 garden walls with shade, hours and anniversaries, measured for hidden lines and misplaced
  numerals. The worst were looked at in a browser, and are below.
- About 1,500 requests with and without `--summer-time`. Only the numbers and the sentence differed.
- Odd names (broken UTF-8, markup, 100,000 letters), repeated and malformed options, and `--out` to a
  link, a pipe, a full disk and a missing folder. A refusal leaves an earlier file as it was.
- The largest plate, with every day marked and a fence of 720 slats, took 11 s.

### For the owner to decide
None of these breaks a rule as it's written. Add `--longitude 0 --utc-offset 0 --width 400
--height 300` to each.

1. **Should an anniversary that can't be seen get a remark?** With `--latitude 51.45 --facing 75
   --tilt 45 --shade 115-210=0-50 --mark 02-07=Ann`, Ann is in the key, but her curve is 0.1 mm long
   and has no name on the face. Nothing is said. An hour that short would get a dot.
2. **Should she be told when one anniversary's curve covers another's?** With `--latitude 51.45
   --facing 180 --mark 06-12=Flo --mark 06-30=Hal`, Flo's colour is in the key and on her name, but
   Hal's curve covers most of her curve's width. A seventh anniversary also takes the first one's
   colour without a word.
3. **Should a second `--hours` be refused?** On a north wall, `--latitude 51.45 --facing 0 --hours 4-7
   --hours 17-20` looks like a way to ask for dawn and dusk. It draws just 17 to 20, and says
   nothing of the morning. Only `--help` hints that the option can't be repeated.
4. **Should one barely lit hour in `--hours` cost the whole dial?** `--latitude 51.45 --facing 180
   --hours 6-18` gets a pointer of 48 mm. With `--facing 181` it's refused, since 18:00 then has a
   moment of sun and has to fit. A remark does name 18:00.
5. **Is under a millimetre of an hour's line enough?** With `--latitude 25 --facing 240 --tilt 10
   --eaves 80 --shade 250-330=0-45 --mark 01-14 --mark 03-30`, the line for 16 is 26 mm long, and the
   base covers all but about 0.7 mm of it.
6. **Should numerals keep off the date curves?** With `--latitude 25 --facing 130 --tilt 30 --shade
   75-155=25-60`, the December curve runs through the middle of the 9, which can still be read. To
   clear the base, all the numerals there are 4.9 mm, where the border allows 11.8.

Shade that falls between two steps was tried too, and does no harm. A pole 0.2 degrees wide, which is
narrower than the sun, left at most 2 mm of a curve unbroken on a south wall.
