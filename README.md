# badpix

Writes the file that tells a telescope's guiding software which camera pixels to ignore. That file
holds only 8 rectangles for each amplifier, in the amplifier's own coordinates, so badpix merges
defects while trying to spare good pixels. It replaces the C writer in
legacy/, and checks each file with the old C reader there before it saves it.

## Running it

Build it with `stet release -o out/badpix`, which needs a C compiler, and ship the whole of out/.

    out/badpix write sample/camera.txt sample/defects.txt --out guider.bpr
    out/badpix compare sample/camera.txt sample/defects.txt

`write` saves the file. It lists each rectangle with the good pixels under it, and then how many
each amplifier sacrificed. A pixel that's under two rectangles is sacrificed only once.

`compare` saves nothing. It loads both writers' files with the old reader, and counts the bad pixels
that each missed, the good ones that it sacrificed, and how many of those were protected:

    amplifier  writer  rectangles  missed  sacrificed  protected
    A          old              8       0       58530       2815
    A          new              8       0         161          0
    ...

The exit code is 1 if an amplifier's bad pixels can't be covered without masking a protected good
one. The last file is then left as it was, so shrink a protected area and try again. It's 2 for a
mistake in the input, 3 if the file or the report couldn't be written, and 4 if fewer guide boxes
were kept than `--need` asks for. Giving an option twice is a mistake, even if the values agree.

## The inputs

Both files use sensor coordinates, which count from 0 at the lower left. Each X or Y is a number, or
a range that includes both of its ends. `#` starts a comment.

The camera has a line `amplifier NAME X Y CORNER` for each amplifier, in the guider's order. The
readout corner is `lower-left`, `lower-right`, `upper-left` or `upper-right`.

    amplifier A 0-511    0-1023 lower-left
    amplifier B 512-1023 0-1023 lower-right

The defect list has lines `bad X Y` and `protect X Y`. A bad pixel is masked even in a protected area.

    bad 12 40
    bad 700 300-1023
    protect 200-263 200-263

The list has to end with LF, unlike the camera file. One that doesn't, or that's empty, is refused as
cut short, unless it has another mistake to report. **A cut between lines can't be noticed,** and
leaves the later defects unmasked. For a night with no defects, give a comment or a blank line.

## Guide boxes

If you have more possible guide stars than you need, give each a line `guide NAME RANK X Y` in the
defect list. NAME is one word that no other box has, and RANK goes from 1, the most wanted, to 65535.
Like a protected area, a box has to touch an amplifier, and may span several or overlap anything.

badpix takes the boxes by rank, and ties by the bytes of their names, so `g10` comes before `g9`. It
keeps a box if any file could spare its good pixels along with the protected areas and the boxes
kept so far. Otherwise it drops the whole box, and goes on to the next. The file is the one that
you'd get with `protect` lines for the kept boxes. Bad pixels in a box are still masked, and boxes
never cause exit code 1.

On a camera with just `amplifier A 0-49 0-9 lower-left`, two of these nine pixels have to be joined:

    guide vega   1  0-14  4-6
    guide deneb  2  14-44 4-6
    guide altair 10 15-19 4-6
    bad 0 5
    bad 2 5
    bad 5 5
    bad 9 5
    bad 14 5
    bad 20 5
    bad 27 5
    bad 35 5
    bad 44 5

So `write` can't spare both vega and deneb, and its report ends with:

    box     rank  state    bad  sacrificed
    vega       1  kept       5           0
    deneb      2  dropped    5           6
    altair    10  kept       0           0

`bad` counts the box's bad pixels, and `sacrificed` its good ones that the file masks. A pixel counts
once in each box that holds it. `compare` ends with what each writer sacrificed in each box. The old
writer ignores boxes, and the `protected` column counts only `protect` areas.

A box that would be kept is shown as `blind`, unless more than half of its pixels, as listed, are good
pixels on amplifiers. A blind box doesn't count for `--need`. In every other way it's a kept box, here
and below.

For an unattended run, give `write` the option `--need N`. If fewer than N boxes are kept, it leaves
the last file as it was, prints no report and exits with 4. Overlapping boxes each count, even if
they're one area under two names. N never changes which boxes are kept, and exit codes 1 and 2 come
first. With `--need 3`, the list above gives:

    badpix: too few guide boxes: 2 kept, 3 needed; dropped: deneb

If any boxes are blind, the message ends with `; blind: ` and their names.

## What protecting costs

badpix also works out the rectangles that an amplifier would get from the `bad` lines alone. It takes
those if they spare all of that amplifier's protected areas and kept boxes, and sacrifice fewer pixels
than the ones that it chose around them. This is judged without the margin. So protecting only pixels
that were already spared costs no others.

**The promise ends if those rectangles don't spare them all.** Once one area on an amplifier is in
their way, the others there may cost good pixels too.

## A margin

On long exposures, charge leaks from a defect into its neighbors. To mask that rim, give `write` or
`compare` the option `--margin N`, where N is digits alone, from 0, the default, to 65535. The
rectangles and the boxes are chosen as without it. Then each rectangle grows by N pixels on all four
sides, as far as its amplifier's edges, so `bad 10 5` with `--margin 1` masks 9-11 by 4-6. The
rectangles keep their order, and stay separate even if they now overlap or coincide.

A margin doesn't make a pixel bad. The good pixels under it are sacrificed, and count in every table.
`write` lists the grown rectangles, which are the ones in the file. The old writer gets no margin.

**A margin never masks a good pixel in a protected area or a kept box,** so a rim may still show
there. The sides take turns to move out by a pixel: left, right, bottom and top, in sensor
coordinates. One that would mask such a pixel stops, along its whole length, and the others go on.
With `protect 12-15 0-9` and `--margin 2`, `bad 10 5` masks 8-11 by 3-7. A margin never drops a box or
causes exit code 1, and it may cover a box that's dropped.

Once `write` has saved, it warns on standard error of each rectangle that a protected area or a box
left smaller than the margin and the amplifier's edges would. The lines are in the report's order, with
its sensor x and y. They don't change the exit code, and `compare` doesn't warn.

    badpix: margin cut short: A 8-11 3-7

## How far to trust it

A file has to keep three rules: it masks every bad pixel, crosses no amplifier's boundary, and masks no
good pixel in a protected area.

**Proved,** for the camera and the list that you name, and with any margin:
- If the inputs are accepted, no line of them is dropped or misread, and nothing is added. A line
  here ends at LF or CR LF. No two amplifiers overlap, every bad pixel is on one, and no two boxes
  share a name. The list ends with LF.
- `write` saves only to `--out`, and only a file that keeps the three rules. `compare` never saves.
- badpix says that your defects don't fit, with exit code 1, only if no file at all could keep the
  three rules. If one could, the writer works one out, with no panic or overflow. That the command
  then goes on to save it is only tested.
- `write` shows every box once, by rank and name. The saved file masks no good pixel in a box that's
  shown as kept or blind. A box is shown as dropped only if no file could spare it along with the
  protected areas and the boxes kept before it. Any other is shown as kept if more than half of it is
  good pixels on amplifiers, and as blind if not.
- Nothing is saved if fewer boxes are kept than `--need` asks for, not counting blind ones.
- Without a margin, an amplifier never sacrifices more than it would from the `bad` lines alone, if
  that file would spare all of its protected areas and kept boxes.
- A margin never uncovers a pixel that's masked without it, and never changes which boxes are kept.
- The saved file masks just the rectangles that you'd get with no margin, each grown by `--margin`. A
  side moves less, or not at all, only if it's against its amplifier's edge, or against a good pixel in
  a protected area or a kept box. So it isn't promised that a defect's whole rim is masked.
- After it saves, and never before, `write` picks for a warning just the rectangles with a side that
  moved less than `--margin` and isn't against its amplifier's edge. That each is then printed, with
  the right name and place, is only tested.
- `write`'s `sacrificed` columns are exact, for each amplifier, in total and for each box, and so is
  each box's `bad`. They count what the old reader masks when it loads the saved bytes.
- `write`'s `good pixels` column and `compare` use the same exact counting. That they show the right
  count in the right place is only tested.

**Where the proofs stop**
- Nothing is proved about the C code. The proofs take what a file masks from src/file_format.stet,
  which restates legacy/bpr.h, and suppose that the old reader always gives the same answer for a pixel.
- They don't say that a run ends, how long it takes, or that memory and the stack suffice.

**Checked on every run:** badpix loads its new file with the old reader, and checks the three rules,
and that kept boxes lose no good pixel. If the check fails, it panics. It's proved that only bytes that
passed this check are saved.

**Only tested**
- The C code, and that the old reader loads and masks as src/file_format.stet says.
- That inputs without a mistake are accepted, and that any other kind of line break is refused, so
  that a comment can't hide a line.
- That a repeated option is refused.
- The messages, which amplifiers a refusal names, and the exit codes other than 1. That includes that
  `write` has saved the file when it exits with 0.
- That a `--need` that's met changes nothing, that the file is byte for byte the one for `protect`
  lines, and that the order of the lines doesn't change it.
- That the rectangles chosen around protected areas stay, if those for the `bad` lines alone lose as
  many pixels or more.
- That grown rectangles keep their order in the file, which side stops when either of two could, and
  that a margin of 0 gives the same bytes and reports as none.
- That lists with round or slanted shapes, or with huge ranges, get their answer promptly. The search
  behind a refusal or a dropped box is exhaustive, so some other list could still be slow.
- The tables' layout, the list of rectangles, the `rectangles` and `rank` columns, and all of
  `compare`'s tables, including that they use your `--margin`.
- That few good pixels are sacrificed. On fixed samples, lists of 13 pixels lose at most 1% more in
  all than the best files would, and eight patches of hot pixels lose no more than a rectangle for
  each. Scattered lists of 20 to 500 pixels are only kept from getting more than 1% worse. No test
  compares a list that has protected areas with the best file.
- That a crash, or two runs at once, leave a whole file.

The merging is a heuristic, so a file may sacrifice more than the fewest pixels possible, and on rare
lists more than the old writer's would. With 10,000 scattered defects on one amplifier a run takes
under a second, and with 100,000 about three. An amplifier with protected areas or boxes is merged
twice. A run needs about a byte of memory for each pixel of the largest amplifier.

Sixteen amplifiers of 512 by 2048, with 200 hot pixels and 12 boxes each, take about a quarter of a
second, or three if many boxes span the whole sensor. Each box costs a search of the amplifiers that it
touches, among all the boxes kept there so far. So 500 boxes on each take about five seconds, and
4,000 over a minute.

A margin adds only the time to count the larger rectangles, each of which is counted by itself. So one
that makes all 8 fill their amplifier can take nine times as long: 85 seconds in place of 10, for an
amplifier of 65536 by 65536.
