# Notes

## Open questions
- SPEC.md gives neither the old file format nor the old code, so legacy/ is our own version of
  both. "A few rectangles" is taken to be 8 for each amplifier. The format's fields set the only
  other limits: 255 amplifiers, and coordinates up to 65535. Does the real guider agree?
- Sometimes 8 rectangles can't cover an amplifier's bad pixels without masking a protected one. We
  then write nothing, so the guider keeps its last file. Would operators rather give up a rule?
- Sensor coordinates count from 0 at the lower left. Do operators count from 1, as FITS does?
- How hard must we try to spare good pixels? Among protected boxes, lists of about 13 hot pixels lose
  some 5% more than the best file would, and about 1 in 200 loses two or three times as many. The
  alternative is an exhaustive search for short lists, which is slower and more code.

## Rules that must always hold
1. Every bad pixel that I list is masked when the old reader loads the file.
2. No rectangle crosses an amplifier's boundary.
3. No good pixel in a protected area is masked.
4. The count of sacrificed pixels that I'm shown is exact.
5. I'm told that my defects don't fit only if no file could keep rules 1 to 3.
6. A run that's refused or interrupted never leaves the guider a damaged file.

## Other rules
- Amplifiers may differ in size and have gaps between them, but can't overlap or share a name.
- A bad pixel that's on no amplifier is a mistake, and so is a protected area that touches none.
- Lines end with LF or CR LF. Any other line break within a line is a mistake, even in a comment:
  a lone CR, a vertical tab, a form feed, U+0085, U+2028 or U+2029.
- Defects and protected areas may repeat or overlap, and a pixel still counts once.
- The order of the defect list's lines doesn't change the new writer's file.
- `write` refuses an --out that is one of its inputs, and saves the file before it prints the report.
- If the new writer refuses, `compare` prints just the old writer's rows, and exits with 1.
- An empty defect list gives a file that masks nothing.
