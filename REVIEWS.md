# Reviews

## 7 January 2027, at b11aaac (with --summer-time)

**No bug was found.**

### What was tried
- 6,000 requests with round and extreme values: the poles, the equator, the tropics, polar and level
  plates, and shade whose edges the sun just touches. Each went through the checks of
  test/read_back.py, which disagreed with 71. Of those, 70 were ties that its model takes the other
  way, with the sun exactly on an edge or at `--min-angle`. In the other, a date's sun only grazed
  the plate, and the model found none.
- 1,275 east, west and polar dials where an hour's best sun is exactly at `--min-angle`. None lost
  that hour.
- 25,000 garden walls with shade, hours and anniversaries, measured for hidden lines and misplaced
  numerals. The worst were looked at in a browser, and are below.
- About 1,500 requests with and without `--summer-time`. Only the numbers and the sentence differed.
- Odd names (broken UTF-8, markup, 100,000 letters), repeated and malformed options, and `--out` to a
  link, a pipe, a full disk and a missing folder. A refusal leaves an earlier file as it was.
- The largest plate, with every day marked and a fence of 720 slats, took 11 s.

### For the owner to decide
None of these breaks a rule as it's written. Add `--longitude 0 --utc-offset 0 --width 400
--height 300` to each.

1. **Should an anniversary that can't be seen get a remark?** With `--latitude 51.45 --facing 75
   --tilt 45 --shade 115-210=0-50 --mark 02-07=Ann`, Ann is in the key, but her curve is 0.1 mm long
   and has no name on the face. Nothing is said. An hour that short would get a dot.
2. **Should she be told when one anniversary's curve covers another's?** With `--latitude 51.45
   --facing 180 --mark 06-12=Flo --mark 06-30=Hal`, Flo's colour is in the key and on her name, but
   Hal's curve covers most of her curve's width. A seventh anniversary also takes the first one's
   colour without a word.
3. **Should a second `--hours` be refused?** On a north wall, `--latitude 51.45 --facing 0 --hours 4-7
   --hours 17-20` looks like a way to ask for dawn and dusk. It draws just 17 to 20, and says
   nothing of the morning. Only `--help` hints that the option can't be repeated.
4. **Should one barely lit hour in `--hours` cost the whole dial?** `--latitude 51.45 --facing 180
   --hours 6-18` gets a pointer of 48 mm. With `--facing 181` it's refused, since 18:00 then has a
   moment of sun and has to fit. A remark does name 18:00.
5. **Is under a millimetre of an hour's line enough?** With `--latitude 25 --facing 240 --tilt 10
   --eaves 80 --shade 250-330=0-45 --mark 01-14 --mark 03-30`, the line for 16 is 26 mm long, and the
   base covers all but about 0.7 mm of it.
6. **Should numerals keep off the date curves?** With `--latitude 25 --facing 130 --tilt 30 --shade
   75-155=25-60`, the December curve runs through the middle of the 9, which can still be read. To
   clear the base, all the numerals there are 4.9 mm, where the border allows 11.8.

Shade that falls between two steps was tried too, and does no harm. A pole 0.2 degrees wide, which is
narrower than the sun, left at most 2 mm of a curve unbroken on a south wall.
