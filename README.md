# badpix

badpix writes the file that tells a telescope's guiding software which camera pixels to ignore. Night
operators list the bad pixels, and the areas that they want to keep in view. The file has room for
only a few rectangles on each amplifier, which is a section of the sensor that's read out from its own
corner. So badpix merges the defects into rectangles, converts those to each amplifier's own
coordinates, and reports the good pixels that it had to sacrifice. It replaces the C writer in legacy/.

## Writing a file

Build badpix with `stet release -o out/badpix`, which needs a C compiler, and ship the whole of out/.

It reads two files. The first describes the camera, as sample/camera.txt does:

    # A 1024 by 1024 sensor that's read out from its four corners.
    amplifier A 0-511    0-511    lower-left
    amplifier B 512-1023 0-511    lower-right
    amplifier C 0-511    512-1023 upper-left
    amplifier D 512-1023 512-1023 upper-right

The second lists the defects, as sample/defects.txt does:

    protect 200-263 200-263  # the guide star's box

    bad 700 300-1023         # a blocked column, on two amplifiers
    bad 90-93 800-802        # dust

    # Hot pixels
    bad 12 40
    bad 15 44
    bad 60 410
    bad 64 402
    bad 230 231
    bad 480 25
    bad 471 30
    bad 190 220
    bad 270 221
    bad 350 490
    bad 402 300
    bad 405 310

This command saves guider.bpr:

    out/badpix write sample/camera.txt sample/defects.txt --out guider.bpr

It prints this report:

    amplifier  sensor x  sensor y  own x    own y    good pixels
    A          12-15     40-44     12-15    40-44             18
    A          60-64     402-410   60-64    402-410           43
    A          190       220       190      220                0
    A          230       231       230      231                0
    A          270       221       270      221                0
    A          350       490       350      490                0
    A          402-405   300-310   402-405  300-310           42
    A          471-480   25-30     471-480  25-30             58
    B          700       300-511   323      300-511            0
    C          90-93     800-802   90-93    221-223            0
    D          700       512-1023  323      0-511              0

    amplifier  rectangles  sacrificed
    A                   8         161
    B                   1           0
    C                   1           0
    D                   1           0
    total              11         161

The first table lists each rectangle in the file, with the good pixels under it. Amplifier A has twelve
hot pixels and room for eight rectangles, so four pairs were joined. The second table says how many
good pixels each amplifier sacrificed. A pixel that's under two rectangles counts only once there.

The exit code says how the run went.

| Code | Meaning |
|-|-|
| 0 | The command succeeded. |
| 1 | An amplifier's bad pixels can't be covered without masking a protected good one. The last file is left as it was, so shrink a protected area and try again. |
| 2 | There's a mistake in an input or on the command line. Giving an option twice is one, even if the values agree. |
| 3 | The file or the report couldn't be written. |
| 4 | Fewer guide boxes were kept than `--need` asks for. |

## The inputs

Both files use sensor coordinates, which count from 0 at the lower left. Each X or Y is a number, or
a range that includes both of its ends. `#` starts a comment.

The camera has a line `amplifier NAME X Y CORNER` for each amplifier, in the guider's order. The
readout corner is `lower-left`, `lower-right`, `upper-left` or `upper-right`.

In the defect list, `bad X Y` gives pixels to mask, and `protect X Y` gives an area whose good pixels
mustn't be masked. A bad pixel is masked even in a protected area.

The list has to end with LF, unlike the camera file. One that doesn't, or that's empty, is refused as
cut short, unless it has another mistake to report. For a night with no defects, give a comment or a
blank line.

## Guide boxes

If you have more possible guide stars than you need, give each a line `guide NAME RANK X Y` in the
defect list. NAME is one word that no other box has, and RANK goes from 1, the most wanted, to 65535.
A box has to touch an amplifier, and may span several or overlap anything.

badpix takes the boxes by rank, and ties by the bytes of their names, so `g10` comes before `g9`. It
spares a box if any file could leave its good pixels unmasked, along with those of the protected areas
and the boxes spared so far. The file is the one that you'd get with `protect` lines for the spared
boxes, so boxes never cause exit code 1. Each box ends in one of three states.

- It's `kept` if it's spared, and more than half of its pixels, as listed, are good pixels on
  amplifiers.
- It's `blind` if it's spared, but has too few good pixels to be kept.
- It's `dropped` if it can't be spared. No part of it is then protected.

With boxes, `write`'s report ends with a table of each one's rank and state. Its `bad` column counts
the box's bad pixels, and `sacrificed` its good ones that the file masks. A pixel counts once in each
box that holds it.

For an unattended run, give `write` the option `--need N`. If fewer than N boxes are kept, it leaves
the last file as it was and prints no report. Its message gives the number kept, and names the dropped
boxes and then any blind ones:

    badpix: too few guide boxes: 1 kept, 2 needed; dropped: deneb; blind: spot

Overlapping boxes each count, even if they're one area under two names. N never changes a box's state,
and exit codes 1 and 2 come first.

## A margin

On long exposures, charge leaks from a defect into its neighbors. To mask that rim, give the option
`--margin N`, where N is digits alone, from 0, the default, to 65535. The rectangles and the boxes are
chosen as without it. Then each rectangle grows by N pixels on all four sides, as far as its
amplifier's edges, so `bad 10 5` with `--margin 1` masks 9-11 by 4-6. The rectangles keep their order,
and stay separate even if they now overlap or coincide. The report lists the grown rectangles, and the
good pixels under a margin count as sacrificed in every table.

**A margin never masks a good pixel in a protected area or a spared box,** so a rim may still show
there. The sides take turns to move out by a pixel: left, right, bottom and top, in sensor
coordinates. One that would mask such a pixel stops, along its whole length, and the others go on.
With `protect 12-15 0-9` and `--margin 2`, `bad 10 5` masks 8-11 by 3-7.

Once `write` has saved, it warns on standard error of each rectangle that was stopped in this way.
The lines are in the report's order, with its sensor x and y, and they don't change the exit code.

    badpix: margin cut short: A 8-11 3-7

## Comparing with the old writer

`compare` loads both writers' files with the old C reader. For each, it counts the bad pixels that
were missed, the good ones that were sacrificed, and how many of those were in `protect` areas.

    out/badpix compare sample/camera.txt sample/defects.txt

That prints:

    amplifier  writer  rectangles  missed  sacrificed  protected
    A          old              8       0       58530       2815
    A          new              8       0         161          0
    B          old              1       0           0          0
    B          new              1       0           0          0
    C          old              1       0           0          0
    C          new              1       0           0          0
    D          old              1       0           0          0
    D          new              1       0           0          0
    total      old             11       0       58530       2815
    total      new             11       0         161          0

If the list has boxes, a second table says what each writer sacrificed in each one. `compare` takes
`--margin` too, and gives no warnings. The old writer gets no margin, and ignores boxes.

## What is proved and what is only tested

The three main rules are that a file masks every bad pixel, crosses no amplifier's boundary, and masks
no good pixel in a protected area.

**The following is proved,** for the camera and the list that you name, and with any margin. Each item
ends with where to find its claims, in src/. The "save claim" is the one at the top of main.stet.

- If the inputs are accepted, no line of them is dropped or misread, and nothing is added. A line
  here ends at LF or CR LF. No two amplifiers overlap, every bad pixel is on one, and no two boxes
  share a name. The list ends with LF. (`were_read` in main.stet)
- `write` saves only to `--out`, and only a file that keeps the three rules. `compare` never saves.
  (The save claim, `is_fit` in writer.stet, and `compare` in main.stet)
- badpix says that your defects don't fit, with exit code 1, only if no file at all could keep the
  three rules. If one could, badpix works one out, with no panic or overflow. (`main` in main.stet, and
  `make_plan` in planner.stet)
- `write` shows every box once, by rank and name. The saved file masks no good pixel in a box that's
  shown as kept or blind. A box is shown as dropped only if it can't be spared, and any other is kept
  just if it's mostly good pixels. (`Plan.is_right` in planner.stet, and `verdict_rows` in report.stet)
- Nothing is saved if fewer boxes are kept than `--need` asks for. (The save claim)
- Without a margin, an amplifier never sacrifices more than it would from the `bad` lines alone, if
  that file would spare all of its protected areas and spared boxes. So protecting only pixels that
  weren't masked costs no others. (`is_sparing_free` in proofs/planner.stet)
- A margin never uncovers a pixel that's masked without it, and never changes a box's state.
  (`is_margin_harmless` in proofs/planner.stet)
- The saved file masks just the rectangles that you'd get with no margin, each grown by `--margin`. A
  side moves less only if it's against its amplifier's edge, or against a good pixel in a protected
  area or a spared box. (`masks_chosen` in writer.stet, and `margin_only_grows` in proofs/cover.stet)
- After it saves, and never before, `write` picks for a warning just the rectangles with a side that
  moved less than `--margin` and isn't against its amplifier's edge. (`write` in main.stet,
  `shortfalls_on` in writer.stet, and `cut_short_is_exact` in proofs/cover.stet)
- `write`'s `sacrificed` columns are exact, for each amplifier, in total and for each box, and so is
  each box's `bad`. They count what the old reader masks when it loads the saved bytes. (`write` in
  main.stet, `verify` in audit.stet, and `written` in report.stet)

Nothing is proved about the C code. The proofs take what a file masks from src/file_format.stet, which
restates legacy/bpr.h, and suppose that the old reader always gives the same answer for a pixel. They
don't say that a run ends, how long it takes, or that memory and the stack suffice.

**Each new file is also checked on every run.** badpix loads it with the old reader, and panics unless
it keeps the three rules and spared boxes lose no good pixel. It's proved that only bytes that passed
this check are saved.

**The following is only tested.**

- The C code works, and the old reader loads and masks as src/file_format.stet says.
- Inputs without a mistake are accepted. A repeated option is refused, and so is any other kind of line
  break, so that a comment can't hide a line.
- `write` goes on to save the file that it worked out, and has done so when it exits with 0. A crash, or
  two runs at once, leave a whole file.
- The messages are right, and so are the amplifiers that a refusal names, each warning's printed line,
  and the exit codes other than 1.
- The tables have the right layout, list of rectangles, and `rectangles` and `rank` columns. The `good
  pixels` column and `compare`'s tables use the proved counting, but only tests show that the right
  count is in the right place, and that `compare` uses your `--margin`.
- A `--need` that's met changes nothing, and nor does a margin of 0 or the order of the list's lines.
  Spared boxes give byte for byte the file that `protect` lines would.
- The rectangles that were chosen around protected areas stay, if those for the `bad` lines alone lose
  as many pixels or more.
- Grown rectangles keep their order in the file, and their sides stop in the order given above.
- Lists with round or slanted shapes, or with huge ranges, get their answer promptly.
- Few good pixels are sacrificed. On fixed samples, lists of 13 pixels lose at most 1% more in all
  than the best files would, and eight patches of hot pixels lose no more than a rectangle for each.
  Scattered lists of 20 to 500 pixels are only kept from getting more than 1% worse. No test compares
  a list that has protected areas with the best file.

## Limits and timings

- The format in legacy/bpr.h allows 8 rectangles for each amplifier, 255 amplifiers, and coordinates
  up to 65535.
- The merging is a heuristic, so a file may sacrifice well over the fewest pixels possible, and on rare
  lists more than the old writer's would.
- Once one protected area or spared box is in the way of an amplifier's rectangles for the `bad` lines
  alone, the others on that amplifier may cost good pixels too.
- **A list that was cut between two lines can't be told from a whole one,** and leaves the later
  defects unmasked.
- Exit code 3 may come after the file was replaced, if only the report failed. Only the message says
  which happened.
- Of two runs at once with the same `--out`, the last to save wins, even if it read an older list.
- If badpix.foreign is missing from the program's folder, badpix exits with 2, as it does for a mistake
  in the input.
- A run needs about a byte of memory for each pixel of the largest amplifier.
- The search behind a refusal or a dropped box is exhaustive, so an unusual list could be much slower
  than those below.

| Input | Time for `write` |
|-|-|
| 10,000 scattered defects on one amplifier of 512 by 2048 | under a second |
| 100,000 on it | about 3 seconds |
| A million on 16 such amplifiers | about 25 seconds, or 40 for `compare` |
| 200 hot pixels and 12 boxes on each of those 16 | under half a second, or 3 seconds if many boxes span the sensor |
| The same with 500 boxes on each | about 4 seconds |
| The same with 4,000 boxes on each | over a minute |
| One amplifier of 65536 by 65536 | about 6 seconds |
| The same with a margin that makes all 8 rectangles fill it | about 50 seconds |

An amplifier with protected areas or boxes is merged twice, once around them and once without. Each
box costs a search of the amplifiers that it touches, among all the boxes spared there so far. A margin
adds only the time to count the larger rectangles, each of which is counted by itself.
