# Reviews

## 2027-01-07, after `--margin` (6190079)

**No bug found.**

### What I tried
- 8,400 random cameras and lists, against a separate pixel model that decodes the saved file. They had
  all four corners, gaps, the last coordinates, boxes, and margins from 0 to 65535. The masks, the
  grown rectangles and their order, `write`'s counts, and `compare`'s totals and boxes all agreed.
  Shuffled lines, repeated lines and CR LF changed nothing. The model didn't judge refusals or drops,
  which are proved.
- About 2,900 lists meant to slow the search: rings, discs, trails, grids, and up to 500 boxes. None
  hung or panicked. A million `bad` lines took 8 s, 255 amplifiers with 3,000 boxes 7 s, and one
  amplifier of 65536 by 65536 10 s and 4.3 GB. The slowest was 28 s on a busy machine, for 100,000
  defects with `--margin 65535`.
- About 6,000 lists, for good pixels lost. On the 4,000 short ones, the new writer never lost more than
  an old writer's file that kept the rules.
- Odd values for `--margin` and `--need`; a byte order mark, Latin-1, control characters and odd line
  breaks; inputs from pipes; `--out` as a link, an input, a folder or a pipe; a full disk for the
  report; and 300 pairs of runs at once, with one of each killed.

### For the owner to decide
These aren't bugs by SPEC.md, README.md or NOTES.md, but they could hurt. The examples use the camera
`amplifier A 0-511 0-2047 lower-left`.

1. **One small box can take a whole column's margin away, with no warning.** With `bad 100 0-2047` and
   `guide v 1 90-121 500-531`, `write --margin 2 --need 1` masks only column 100, and exits with 0. The
   rim is unmasked in all 2,048 rows, though the box has 32 of them and 7 slots are free. The box is
   shown as kept, with the rim in it. A box of rank 65535 that only lies beside the column takes away
   that whole side. This is the open question in NOTES.md. Should `write` at least warn?
2. **A list that was cut short replaces the guider's file.** An empty list saves a file that masks
   nothing, and `bad 12 400` cut to `bad 12 40`, with no line ending, masks the wrong pixel. Both exit
   with 0. Should an empty list, or a last line with no ending, be refused or get a warning?
3. **Only the last of a repeated option is read.** `--need 5 --need 0` saves with no box kept, and
   `--margin x --margin 1` is accepted. Should a repeat be a mistake?
4. **Exit code 3 doesn't say whether the file was replaced.** It was if only the report failed, as
   with `> /dev/full`. A script can tell only by the message.
5. **Merging can lose well over the least.** Of 1,900 lists drawn from 8 known rectangles, or fewer, two
   lost 2.5 times what those would. One had 227 hot pixels along 5 columns and 3 rows, and lost 29,310
   good pixels where 11,549 would do. README.md allows this.
