# Sundial for Any Wall

Lays out a sundial on a surface facing any direction. SPEC.md describes it, and NOTES.md has its
rules.
