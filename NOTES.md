# Notes

## Open questions
None.

## Rules that must always hold
1. Every bad pixel that I list is masked when the old reader loads the file.
2. No rectangle crosses an amplifier's boundary.
3. No good pixel is masked in a protected area, or in a box that's shown as kept or blind.
4. The counts of sacrificed pixels that I'm shown are exact, and so is each box's count of bad ones.
5. I'm told that my defects don't fit only if no file could keep rules 1 and 2 and spare my protected
   areas, whatever my boxes. The search behind that refusal never overflows.
6. A box is dropped only if no file could spare it along with my protected areas and the boxes spared
   before it.
7. A run that's refused or interrupted never leaves the guider a damaged file.
8. The guider's last file is untouched if my list's last line was cut short, or if fewer boxes are
   kept than I need, not counting blind ones.
9. A margin never uncovers a pixel that's masked without it, and a margin of 0 is the same as none.
10. I'm warned of exactly the rectangles whose margin was cut short.
11. Without a margin, an amplifier never sacrifices more than it would from my `bad` lines alone, if
    that file would spare all of its protected areas and its kept and blind boxes.

## Other rules
- Amplifiers may differ in size and have gaps between them, but can't overlap or share a name. One
  may be named `total`.
- A bad pixel that's on no amplifier is a mistake, and so is a protected area that touches none.
- Lines end with LF or CR LF. Any other line break within a line is a mistake, even in a comment:
  a lone CR, a vertical tab, a form feed, U+0085, U+2028 or U+2029.
- Defects and protected areas may repeat or overlap, and a pixel still counts once.
- Boxes' names are compared by their bytes, so `Vega` and `vega` are two boxes. A box may have an
  amplifier's name. A repeated name is reported at its second line.
- A rank and --need's N are digits alone, like a coordinate: `007` is 7, and `+7` is a mistake. N has
  no upper limit.
- A margin may cover bad pixels in a protected area or a spared box, since only good ones stop it.
- `write` saves the file, then warns of margins, and then prints the report, so the warnings are printed
  even if the report fails. A rectangle gets one even if another masks the rest of its rim.
- A line with an unknown keyword is told all three forms. A `bad` or `protect` line with the wrong
  number of words is told just those two.
- A list with no boxes gets no table of boxes, and keeps 0 of them, so `--need 1` exits with 4.
- The order of the defect list's lines changes neither the new writer's file nor `write`'s report.
- `write` refuses an --out that is one of its inputs.
- If the new writer refuses, `compare` prints just the old writer's rows, and exits with 1.
