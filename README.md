# badpix

Writes the file that tells a telescope's guiding software which camera pixels to ignore. That file
holds only 8 rectangles for each amplifier, in the amplifier's own coordinates, so badpix merges
defects while trying to spare good pixels. It replaces the C writer in
legacy/, and checks each file with the old C reader there before it saves it.

## Running it

Build it with `stet release -o out/badpix`, which needs a C compiler, and ship the whole of out/.

    out/badpix write sample/camera.txt sample/defects.txt --out guider.bpr
    out/badpix compare sample/camera.txt sample/defects.txt

`write` saves the file. It lists each rectangle with the good pixels under it, and then how many
each amplifier sacrificed. A pixel that's under two rectangles is sacrificed only once.

`compare` saves nothing. It loads both writers' files with the old reader, and counts the bad pixels
that each missed, the good ones that it sacrificed, and how many of those were protected:

    amplifier  writer  rectangles  missed  sacrificed  protected
    A          old              8       0       58530       2815
    A          new              8       0         161          0
    ...

The exit code is 1 if an amplifier's bad pixels can't be covered without masking a protected good
one. The last file is then left as it was, so shrink a protected area and try again. It's 2 for a
mistake in the input, and 3 if the file or the report couldn't be written.

## The inputs

Both files use sensor coordinates, which count from 0 at the lower left. Each X or Y is a number, or
a range that includes both of its ends. `#` starts a comment.

The camera has a line `amplifier NAME X Y CORNER` for each amplifier, in the guider's order. The
readout corner is `lower-left`, `lower-right`, `upper-left` or `upper-right`.

    amplifier A 0-511    0-1023 lower-left
    amplifier B 512-1023 0-1023 lower-right

The defect list has lines `bad X Y` and `protect X Y`. A bad pixel is masked even in a protected area.

    bad 12 40
    bad 700 300-1023
    protect 200-263 200-263

## How far to trust it

**Proved**
- Given an amplifier's mask and the parsed defect list, the counts of missed, sacrificed and
  protected pixels are exact. The total sacrificed is the sum of the amplifiers' counts, and no two
  amplifiers overlap.
- Converting a rectangle to an amplifier's own coordinates keeps the same pixels, and stays inside
  that amplifier.
- Nothing is saved unless those same bytes passed the check below, and `compare` never saves.

**Checked on every run,** pixel by pixel, through the old reader. If a bug broke one of these, the
program would panic and save nothing.
- Every listed bad pixel is masked.
- No rectangle crosses an amplifier's boundary.
- No good pixel in a protected area is masked.

**Only tested**
- The C code, reading the inputs, encoding the file, fetching the mask for the check and the counts,
  and printing the report.
- That merging gives a file that passes the check, and that defects are refused only if no 8
  rectangles would do.
- That a crash, or two runs at once, leave a whole file.

The merging is a heuristic, so a file may sacrifice more than the fewest pixels possible. With
10,000 scattered defects on one amplifier a run takes under a second, and with 100,000 about six. It
needs about a byte of memory for each pixel of the largest amplifier.
