# Reviews

## 2027-01-07, after `--margin` (6190079)

**No bug found.**

### What I tried
- 8,400 random cameras and lists, against a separate pixel model that decodes the saved file. They had
  all four corners, gaps, the last coordinates, boxes, and margins from 0 to 65535. The masks, the
  grown rectangles and their order, `write`'s counts, and `compare`'s totals and boxes all agreed.
  Shuffled lines, repeated lines and CR LF changed nothing. The model didn't judge refusals or drops,
  which are proved.
- About 2,900 lists meant to slow the search: rings, discs, trails, grids, and up to 500 boxes. None
  hung or panicked. A million `bad` lines took 8 s, 255 amplifiers with 3,000 boxes 7 s, and one
  amplifier of 65536 by 65536 10 s and 4.3 GB. The slowest was 28 s on a busy machine, for 100,000
  defects with `--margin 65535`.
- About 6,000 lists, for good pixels lost. On the 4,000 short ones, the new writer never lost more than
  an old writer's file that kept the rules.
- Odd values for `--margin` and `--need`; a byte order mark, Latin-1, control characters and odd line
  breaks; inputs from pipes; `--out` as a link, an input, a folder or a pipe; a full disk for the
  report; and 300 pairs of runs at once, with one of each killed.

### For the owner to decide
These aren't bugs by SPEC.md, README.md or NOTES.md, but they could hurt. The examples use the camera
`amplifier A 0-511 0-2047 lower-left`.

1. **One small box can take a whole column's margin away, with no warning.** With `bad 100 0-2047` and
   `guide v 1 90-121 500-531`, `write --margin 2 --need 1` masks only column 100, and exits with 0. The
   rim is unmasked in all 2,048 rows, though the box has 32 of them and 7 slots are free. The box is
   shown as kept, with the rim in it. A box of rank 65535 that only lies beside the column takes away
   that whole side. This is the open question in NOTES.md. Should `write` at least warn?
2. **A list that was cut short replaces the guider's file.** An empty list saves a file that masks
   nothing, and `bad 12 400` cut to `bad 12 40`, with no line ending, masks the wrong pixel. Both exit
   with 0. Should an empty list, or a last line with no ending, be refused or get a warning?
3. **Only the last of a repeated option is read.** `--need 5 --need 0` saves with no box kept, and
   `--margin x --margin 1` is accepted. Should a repeat be a mistake?
4. **Exit code 3 doesn't say whether the file was replaced.** It was if only the report failed, as
   with `> /dev/full`. A script can tell only by the message.
5. **Merging can lose well over the least.** Of 1,900 lists drawn from 8 known rectangles, or fewer, two
   lost 2.5 times what those would. One had 227 hot pixels along 5 columns and 3 rows, and lost 29,310
   good pixels where 11,549 would do. README.md allows this.

## 2027-01-07, a second look (3f3369b)

**No bug found.** This went where the review above didn't, using a build from `stet release`.

### What I tried
- 2,000 random cameras and lists. Each amplifier's rows in `compare` agreed with a pixel model that has
  its own old writer. With no margin, or 0, the files and reports were those of 54e1225, from before
  `--margin`. A refusal named just the amplifiers that are refused by themselves. `--need` was right
  at the number kept and one above it, and kept boxes gave the same bytes as `protect` lines.
- Good pixels lost around protected areas, which no test compares with the best file. 3,600 lists that
  8 rectangles cover exactly lost nothing, whether given as ranges, rows or pixels. For 13,500 other
  lists, see 1 below.
- Slow lists. About 1,000 runs closed in on the point where round, slanted or scattered shapes stop
  fitting, and none took over 0.2 s. 25,000 steps of changing short lists with boxes, keeping the
  slowest, reached 0.6 s. Of 97 lists of up to 90,000 lines, with blocks, columns and protected areas
  given by the pixel, or up to 100 boxes, the slowest took 9.5 s.
- The release moved, run through a link, with no environment, with closed streams, and with low limits.
  `--out` as a hard link, a link loop, a device, a 255-byte name, and the report's own file. Swapped
  arguments. Interrupts, a pause of a minute, and an edit to the list, each during a run.

### For the owner to decide
These aren't bugs by SPEC.md, README.md or NOTES.md either. The camera is the one above.

1. **A protected area can triple the loss, even where nothing was masked.** Give a `bad` line to each of
   (0, 1140), (0, 1700), (50, 50), (170, 1460), (340, 2000), (360, 990), (370, 390), (390, 1120),
   (400, 1150), (490, 1120) and (490, 1470). The file loses 1,247 good pixels, and none is in 410-441 by
   1290-1321. Add `protect 410-441 1290-1321`, and it loses 3,687, though the first file would still do.
   Areas like this made 37 of the 13,500 lists lose over 1.5 times as much, and the worst 4.4 times.
   README.md allows it. Should a list never do worse for protecting pixels that were already spared?
2. **`--need` counts boxes that are no use for guiding.** With `bad 90-140 490-540` and
   `guide v 1 100-131 500-531`, every pixel of the box is masked, yet it's kept, and `--need 1` saves and
   exits with 0. Only the `bad` column shows it, which nobody reads in an unattended run. One area
   under two names counts twice, and `guide u 3 511-542 2047-2078` counts with one pixel on the sensor.
   Should a box need some good pixels of its own to count?
3. **A slow run can undo a later one.** Start `write` on 50,000 defects, correct the list half a second
   later, and run it again with the same `--out`. Both exit with 0, and the guider is left with the
   whole file for the older list. Should `write` notice that the file changed while it ran?
4. **A broken installation looks like a mistake in the list.** Without badpix.foreign beside the
   program, it exits with 2. The message is clear and nothing is saved, but a script can't tell which.
