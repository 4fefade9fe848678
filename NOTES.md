# Notes

## Open questions about the spec
- **Which marks are "requested"?** A shadow grows without end as the sun sinks to the plate's own
  plane, so no pointer keeps every sunlit moment on a plate. We take the requested marks to be the
  hour lines and date curves while the sun is at least `--min-angle` off the plate. Beyond that,
  they run on as far as the sunlight and the plate allow.
- **Which sizes are "allowed"?** We take whole millimetres, from `--min-pointer` to `--max-pointer`.
- **Does "on the plate" reach its very edge?** We keep a border for the numerals, and size the
  pointer for the part inside it.

## Rules that must always hold
1. No mark is drawn for a moment when the sun is below the horizon or behind the wall.
2. Every mark that I asked for is on the plate, and so is the pointer's base.
3. The pointer is the tallest allowed size that does that. I'm refused only if no size does.
4. Each hour line is numbered exactly once, where I can read it.
5. The dial tells the truth: the tip's shadow falls on the line of the hour and the curve of the
   date, and the table turns that hour into clock time.
6. The pointer that I cut out is the one that the face was drawn for.
