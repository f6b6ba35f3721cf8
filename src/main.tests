// These tests run the real main, and the real C code, on a simulated machine.
import server/scenarios {
  CommandResult, check_all_or_nothing, check_concurrent, read_file, read_file_bytes, run_command,
  write_file,
}
import ./camera { Corner }
import ./commands/inputs {
  crowded_list, one_strip, tall_amplifier, three_stars, tonight, two_squares, two_strips,
  write_generated, write_inputs, write_row_of_nine,
}
import ./commands/outputs { failure, listed_rects, printed_rows, saved_mask, too_crowded }
import ./legacy { Mask }
import ./samples { Night, masked_pixels, pixels, quadrants, rect, small_sensor, starry_night }
import ./slow_model { count_mistakes }
import ./tally { Tally }

fn with_tool(scene: fn()) {
  scenarios.run(
    main,
    autostart: false,
    files: [("camera", two_squares), ("list", tonight), ("out", "last night's")],
    scene,
  )
}

test "write saves the file, and says what it sacrificed" with scenarios {
  with_tool(() => {
    stdout = """
      amplifier  sensor x  sensor y  own x  own y  good pixels
      A          1         1         1      1                0
      A          3         1         3      1                0
      A          10        10-13     10     10-13            2
      A          20        20        20     20               0
      A          25        25        25     25               0
      A          30        30        30     30               0
      A          35        35        35     35               0
      A          48-49     45        48-49  45               0
      B          50-51     45        48-49  4                0

      amplifier  rectangles  sacrificed
      A                   8           2
      B                   1           0
      total               9           2

      """
    expect run_command("write camera list --out out") == CommandResult { stdout }
    expect read_file_bytes("out") is some(file) and file.starts_with("BPR1") and file.size == 135
  })
}

test "defects that don't fit leave the last file alone" with scenarios {
  with_tool(() => {
    write_file("list", crowded_list())
    expect run_command("write camera list -o out") == too_crowded("A, B")
    expect read_file("out") == "last night's"
  })
}

test "a mistake is reported with its file, and nothing is overwritten" with scenarios {
  with_tool(() => {
    write_file("typo", "bad 1 1\nbad 100 1")
    expect run_command("write camera typo -o out")
      == failure(2, "typo:2: a bad pixel here isn't on any amplifier")
    expect run_command("write list camera -o out")
      == failure(2, "list:1: expected: amplifier NAME X Y CORNER")
    expect run_command("write camera lost -o out") == failure(2, "lost: no such file or folder")
    expect run_command("write camera list -o list") == failure(2, "--out would overwrite list")
    expect run_command("write camera list -o camera") == failure(2, "--out would overwrite camera")
    expect run_command("write camera list -o no/out")
      == failure(3, "no/out: no such file or folder")
    expect read_file("out") == "last night's" and read_file("list") == tonight
  })
}

test "a list that was cut short leaves the last file alone" with scenarios {
  command = each("write camera list -o out", "compare camera list")
  with_tool(() => {
    write_file("camera", tall_amplifier)
    for (list, line) in [("bad 3 4\nbad 12 40", 2), ("", 1)] {
      write_file("list", list)
      expect run_command(command)
        == failure(2, "list:{line}: the list may have been cut short, since it doesn't end with LF")
    }

    expect read_file("out") == "last night's"
  })
}

test "a list of only comments or blank lines masks nothing" with scenarios {
  with_tool(() => {
    write_inputs(tall_amplifier, each("# no defects tonight\n", "\n", " \r\n"))
    stdout = """
      amplifier  sensor x  sensor y  own x  own y  good pixels

      amplifier  rectangles  sacrificed
      A                   0           0
      total               0           0

      """
    expect run_command("write camera list -o out") == CommandResult { stdout }
  })
}

test "a line with an unknown keyword is told all three" with scenarios {
  with_tool(() => {
    write_file("list", "giude vega 1 0-9 0-9\n")
    expect run_command("write camera list -o out")
      == failure(2, "list:1: expected: bad X Y, protect X Y, or guide NAME RANK X Y")
  })
}

test "whatever fails, the guider has the last file or the new one" with scenarios {
  with_tool(() => check_all_or_nothing("write camera list -o out"))
}

test "two operators who write at once leave one whole file" with scenarios {
  with_tool(() => {
    write_file("other", "bad 70 7\n")
    check_concurrent("write camera list -o out", "write camera other -o out")
  })
}

test "compare shows what the old reader makes of each writer's file" with scenarios {
  with_tool(() => {
    write_file("list", "{tonight}protect 31-32 33\n")
    stdout = """
      amplifier  writer  rectangles  missed  sacrificed  protected
      A          old              8       0          34          2
      A          new              8       0           2          0
      B          old              1       0           0          0
      B          new              1       0           0          0
      total      old              9       0          34          2
      total      new              9       0           2          0

      """
    expect run_command("compare camera list") == CommandResult { stdout }
  })
}

test "compare still shows the old writer's file when the new one refuses" with scenarios {
  with_tool(() => {
    write_file("list", crowded_list())
    stdout = """
      amplifier  writer  rectangles  missed  sacrificed  protected
      A          old              8       0           2          2
      B          old              8       0           2          2
      total      old             16       0           4          4

      """
    expect run_command("compare camera list") == CommandResult { ..too_crowded("A, B"), stdout }
  })
}

fn expect_write_report(stdout: Str, camera: Camera, mask: Mask, defects: Defects) {
  rows = printed_rows(stdout)
  listed = listed_rects(stdout)
  for row in listed {
    expect row.good_pixels == "{count_mistakes(mask, row.area, defects).sacrificed}"
  }

  expect pixels(listed.map(row => row.area)) == masked_pixels(mask)

  // Each of the two tables has a heading, and there's a blank line and a total, but nothing more.
  expect rows.size == listed.size + camera.amplifiers.size + 4
  for index, amplifier in camera.amplifiers {
    sacrificed = count_mistakes(mask, amplifier.area, defects).sacrificed
    expect rows.has("{amplifier.name} {mask.slots(index).size} {sacrificed}")
  }

  expect rows.last()
    == "total {listed.size} {count_mistakes(mask, small_sensor, defects).sacrificed}"
}

fn cells(tally: Tally) -> Text { "{tally.missed} {tally.sacrificed} {tally.protected_lost}" }

fn expect_comparison(stdout: Str, writer: Str, camera: Camera, mask: Mask, defects: Defects) {
  rows = printed_rows(stdout)
  var slots = 0
  for index, amplifier in camera.amplifiers {
    counts = cells(count_mistakes(mask, amplifier.area, defects))
    slots += mask.slots(index).size
    expect rows.has("{amplifier.name} {writer} {mask.slots(index).size} {counts}")
  }

  expect rows.has("total {writer} {slots} {cells(count_mistakes(mask, small_sensor, defects))}")
}

test "what's printed is what the old reader finds in the files" (corners: [Corner; 4], night: Night)
    with scenarios {
  option = each("", " --margin 1", " --margin 4")
  camera = quadrants(corners)
  defects = night.defects()
  with_tool(() => {
    write_generated(camera, defects)
    written = run_command("write camera list -o out{option}")
    compared = run_command("compare camera list{option}")
    old_mask = Mask.load(camera, Legacy.write(camera, defects.bad))
    expect_comparison(compared.stdout, "old", camera, old_mask, defects)
    if not slow_model.crowded_names(camera, defects).is_empty() {
      expect written.exit_code == 1 and compared.exit_code == 1
      expect read_file("out") == "last night's"
      return
    }

    expect written.exit_code == 0 and compared.exit_code == 0
    mask = saved_mask(camera)
    expect count_mistakes(mask, small_sensor, defects) is Tally { missed: 0, protected_lost: 0, .. }
    expect_write_report(written.stdout, camera, mask, defects)
    expect_comparison(compared.stdout, "new", camera, mask, defects)
  })
}

test "write says which boxes it kept, and gives a turn to those after a dropped one"
    with scenarios {
  with_tool(() => {
    write_row_of_nine(three_stars)
    stdout = """
      amplifier  sensor x  sensor y  own x  own y  good pixels
      A          0         5         0      5                0
      A          2         5         2      5                0
      A          5         5         5      5                0
      A          9         5         9      5                0
      A          14        5         14     5                0
      A          20-27     5         20-27  5                6
      A          35        5         35     5                0
      A          44        5         44     5                0

      amplifier  rectangles  sacrificed
      A                   8           6
      total               8           6

      box     rank  state    bad  sacrificed
      vega       1  kept       5           0
      deneb      2  dropped    5           6
      altair    10  kept       0           0

      """
    expect run_command("write camera list -o out --need 2") == CommandResult { stdout }
  })
}

test "a tie between boxes goes to the name whose bytes come first" with scenarios {
  with_tool(() => {
    write_row_of_nine("guide g9 1 2-14 4-6\nguide g10 1 14-60 4-6\nprotect 1 5")
    stdout = """
      amplifier  sensor x  sensor y  own x  own y  good pixels
      A          0         5         0      5                0
      A          2-5       5         2-5    5                2
      A          9         5         9      5                0
      A          14        5         14     5                0
      A          20        5         20     5                0
      A          27        5         27     5                0
      A          35        5         35     5                0
      A          44        5         44     5                0

      amplifier  rectangles  sacrificed
      A                   8           2
      total               8           2

      box  rank  state    bad  sacrificed
      g10     1  kept       5           0
      g9      1  dropped    4           2

      """
    expect run_command("write camera list -o out") == CommandResult { stdout }
  })
}

test "a box that one amplifier can't spare asks nothing of another" with scenarios {
  with_tool(() => {
    on_b = [50, 52, 55, 59, 64, 70, 77, 85, 94].map(x => "\nbad {x} 5").join("")
    write_row_of_nine(
      "guide wide 1 36-64 4-6\nguide east 2 65-99 4-6\nprotect 0-35 5{on_b}",
      two_strips,
    )
    stdout = """
      amplifier  sensor x  sensor y  own x  own y  good pixels
      A          0         5         0      5                0
      A          2         5         2      5                0
      A          5         5         5      5                0
      A          9         5         9      5                0
      A          14        5         14     5                0
      A          20        5         20     5                0
      A          27        5         27     5                0
      A          35-44     5         35-44  5                8
      B          50-52     5         47-49  4                1
      B          55        5         44     4                0
      B          59        5         40     4                0
      B          64        5         35     4                0
      B          70        5         29     4                0
      B          77        5         22     4                0
      B          85        5         14     4                0
      B          94        5         5      4                0

      amplifier  rectangles  sacrificed
      A                   8           8
      B                   8           1
      total              16           9

      box   rank  state    bad  sacrificed
      wide     1  dropped    6           9
      east     2  kept       4           0

      """
    expect run_command("write camera list -o out") == CommandResult { stdout }
  })
}

test "protecting pixels that were already spared costs no others" with scenarios {
  eleven = """
    bad 0 1140
    bad 0 1700
    bad 50 50
    bad 170 1460
    bad 340 2000
    bad 360 990
    bad 370 390
    bad 390 1120
    bad 400 1150
    bad 490 1120
    bad 490 1470

    """
  stdout = """
    amplifier  sensor x  sensor y   own x    own y      good pixels
    A          0         1140-1700  0        1140-1700          559
    A          50        50         50       50                   0
    A          170       1460       170      1460                 0
    A          340       2000       340      2000                 0
    A          360       990        360      990                  0
    A          370       390        370      390                  0
    A          390-400   1120-1150  390-400  1120-1150          339
    A          490       1120-1470  490      1120-1470          349

    amplifier  rectangles  sacrificed
    A                   8        1247
    total               8        1247

    """
  with_tool(() => {
    write_inputs(tall_amplifier, "{eleven}protect 410-441 1290-1321\n")
    expect run_command("write camera list -o out") == CommandResult { stdout }
    write_file("list", "{eleven}guide v 1 410-441 1290-1321\n")
    expect run_command("write camera list -o out").stdout.starts_with(stdout)

    // The choice is made without the margin, even one that then meets the box.
    grown = run_command("write camera list -o out --margin 60")
    expect listed_rects(grown.stdout).last()?.area == rect(442, 511, 1060, 1530)
    expect grown.stderr == "badpix: margin cut short: A 442-511 1060-1530\n"
  })
}

test "compare shows what each writer sacrifices in each box" with scenarios {
  with_tool(() => {
    write_row_of_nine("guide vega 1 30-44 4-6\nguide deneb 2 0-29 4-6\nprotect 1 5")
    stdout = """
      amplifier  writer  rectangles  missed  sacrificed  protected
      A          old              8       0           8          0
      A          new              8       0           2          0
      total      old              8       0           8          0
      total      new              8       0           2          0

      box    writer  sacrificed
      vega   old              8
      vega   new              0
      deneb  old              0
      deneb  new              2

      """
    expect run_command("compare camera list") == CommandResult { stdout }
  })
}

test "compare has only the old writer's rows for boxes when the new one refuses" with scenarios {
  with_tool(() => {
    write_row_of_nine("guide vega 1 40-49 4-6\nprotect 0-49 5")
    stdout = """
      amplifier  writer  rectangles  missed  sacrificed  protected
      A          old              8       0           8          8
      total      old              8       0           8          8

      box   writer  sacrificed
      vega  old              4

      """
    expect run_command("compare camera list") == CommandResult { ..too_crowded("A"), stdout }
  })
}

test "a box may span a gap, and reach far beyond the sensor" with scenarios {
  with_tool(() => {
    write_row_of_nine(
      "guide sky 65535 0-65535 0-65535\nbad 65535 65535",
      "{one_strip}\namplifier B 65535 65535 upper-right",
    )
    rows = printed_rows(run_command("write camera list -o out").stdout)
    expect rows.last() == "sky 65535 dropped 10 1"
  })
}

test "a mistake in a box is reported with its line" with scenarios {
  with_tool(() => {
    write_file("list", "guide vega 1 0-9 0-9\nguide vega 2 20-29 0-9\n")
    expect run_command("write camera list -o out")
      == failure(2, "list:2: an earlier box has this name")
    write_file("list", "guide vega 0 0-9 0-9\n")
    expect run_command("write camera list -o out")
      == failure(2, "list:1: expected a rank from 1 to 65535")
  })
}

test "the boxes' rows are the model's, with what the old reader finds in the files" (
  corners: [Corner; 4],
  seed: u64,
) with scenarios {
  camera = quadrants(corners)
  defects = starry_night(seed)
  verdicts = slow_model.verdicts(camera, defects)
  option = each("", " --margin 2")
  with_tool(() => {
    write_generated(camera, defects)
    written = printed_rows(run_command("write camera list -o out{option}").stdout)
    mask = saved_mask(camera)
    compared = printed_rows(run_command("compare camera list{option}").stdout)
    old_mask = Mask.load(camera, Legacy.write(camera, defects.bad))
    for index, (box, is_kept) in verdicts {
      bad = pixels(defects.bad).intersection(pixels([box.area])).size
      sacrificed = count_mistakes(mask, box.area, defects).sacrificed
      is_blind = slow_model.is_blind(box, camera, defects)
      state = if not is_kept { "dropped" } else if is_blind { "blind" } else { "kept" }
      expect written.last_items(verdicts.size)[index]
        == "{box.name} {box.rank} {state} {bad} {sacrificed}"
      expect compared.last_items(2 * (verdicts.size - index))[..2] == [
        "{box.name} old {count_mistakes(old_mask, box.area, defects).sacrificed}",
        "{box.name} new {sacrificed}",
      ]

      // A dropped box that lost nothing could have been kept.
      expect is_kept == (sacrificed == 0)
    }
  })
}

test "too few kept boxes leave the last file alone" with scenarios {
  need = each("3", "65536", "99999999999999999999999")
  with_tool(() => {
    write_row_of_nine("guide all 20 0-49 0-9\n{three_stars}")
    expect run_command("write camera list -o out --need {need}")
      == failure(4, "too few guide boxes: 2 kept, {need} needed; dropped: deneb, all")
    write_row_of_nine(three_stars)
    expect run_command("write camera list -o out --need {need}")
      == failure(4, "too few guide boxes: 2 kept, {need} needed; dropped: deneb")
    expect read_file("out") == "last night's"
  })
}

test "a list with no boxes keeps none" with scenarios {
  with_tool(() => {
    expect run_command("write camera list -o out --need 1")
      == failure(4, "too few guide boxes: 0 kept, 1 needed; no box was dropped")
    expect run_command("write camera list -o out --need 0").exit_code == 0
  })
}

test "a need is met just if that many boxes are kept and not blind" (
  corners: [Corner; 4],
  seed: u64,
) with scenarios {
  camera = quadrants(corners)
  defects = starry_night(seed)
  kept = slow_model.verdicts(camera, defects).filter(entry => entry.1).map(entry => entry.0)
  blind = kept.filter(box => slow_model.is_blind(box, camera, defects)).map(box => box.name)
  usable = kept.size - blind.size
  with_tool(() => {
    write_generated(camera, defects)
    refused = run_command("write camera list -o out --need {usable + 1}")
    expect refused.exit_code == 4 and read_file("out") == "last night's"
    expect refused.stderr.contains(": {usable} kept, ")
    expect refused.stderr.trim().cut_text("; blind: ").1
      == if blind.is_empty() { none } else { blind.join(", ") }
    expect run_command("write camera list -o out --need {usable}").exit_code == 0
  })
}

test "a box that's all bad doesn't meet a need" with scenarios {
  with_tool(() => {
    write_inputs(tall_amplifier, "bad 90-140 490-540\nguide v 1 100-131 500-531\n")
    expect run_command("write camera list -o out --need 1")
      == failure(4, "too few guide boxes: 0 kept, 1 needed; no box was dropped; blind: v")
    expect read_file("out") == "last night's"
  })
}

test "a box is blind unless more than half of it is good pixels on amplifiers" with scenarios {
  with_tool(() => {
    write_inputs(one_strip, """
      bad 0-1 0-3
      guide half 1 0-3 0-3
      guide most 2 0-4 0-3
      guide edge 3 48-51 0-3
      guide corner 4 47-51 5-9

      """)
    stdout = """
      amplifier  sensor x  sensor y  own x  own y  good pixels
      A          0-1       0-3       0-1    0-3              0

      amplifier  rectangles  sacrificed
      A                   1           0
      total               1           0

      box     rank  state  bad  sacrificed
      half       1  blind    8           0
      most       2  kept     8           0
      edge       3  blind    0           0
      corner     4  kept     0           0

      """
    expect run_command("write camera list -o out --need 2") == CommandResult { stdout }
    expect run_command("write camera list -o out --need 3")
      == failure(4, "too few guide boxes: 2 kept, 3 needed; no box was dropped; blind: half, edge")
  })
}

test "blind boxes are named after dropped ones, and a dropped one is never blind" with scenarios {
  with_tool(() => {
    write_row_of_nine("guide z 3 0 5\nguide a 4 2 5\nguide sky 5 0-99 0-99\n{three_stars}")
    expect run_command("write camera list -o out --need 3")
      == failure(4, "too few guide boxes: 2 kept, 3 needed; dropped: deneb, sky; blind: z, a")
  })
}

test "a need that's met changes nothing" with scenarios {
  need = each("0", "1", "002")
  with_tool(() => {
    write_row_of_nine(three_stars)
    expect run_command("write camera list -o out --need {need}")
      == run_command("write camera list -o plain")
    expect read_file_bytes("out") == read_file_bytes("plain")
  })
}

test "a need has to be a whole number" with scenarios {
  with_tool(() => {
    for need in ["", "-1", "-0", "+1", "1.0", "1e1", "1_0", "0x1", "two"] {
      refused = run_command("write camera list -o out --need={need}")
      expect refused.exit_code == 2 and refused.stderr.contains("has to be a whole number")
    }

    expect read_file("out") == "last night's"
  })
}

test "a refusal or a mistake comes before too few boxes" with scenarios {
  with_tool(() => {
    write_row_of_nine("{three_stars}\nprotect 0-49 5")
    expect run_command("write camera list -o out --need 9") == too_crowded("A")
    write_row_of_nine(three_stars)
    expect run_command("write camera list -o list --need 9")
      == failure(2, "--out would overwrite list")
    write_row_of_nine("guide vega")
    expect run_command("write camera list -o out --need 9")
      == failure(2, "list:1: expected: guide NAME RANK X Y")
  })
}

test "a margin grows each rectangle, and its good pixels are sacrificed" with scenarios {
  with_tool(() => {
    write_inputs(one_strip, "bad 10 5\nbad 30 3-9\n")
    stdout = """
      amplifier  sensor x  sensor y  own x  own y  good pixels
      A          9-11      4-6       9-11   4-6              8
      A          29-31     2-9       29-31  2-9             17

      amplifier  rectangles  sacrificed
      A                   2          25
      total               2          25

      """
    expect run_command("write camera list -o out --margin 1") == CommandResult { stdout }
  })
}

test "a margin stops at its amplifier's edges" with scenarios {
  with_tool(() => {
    write_inputs(two_strips, "bad 0 0\nbad 49 5\nbad 60 1\n")
    stdout = """
      amplifier  sensor x  sensor y  own x  own y  good pixels
      A          0-2       0-2       0-2    0-2              8
      A          47-49     3-7       47-49  3-7             14
      B          58-62     0-3       37-41  6-9             19

      amplifier  rectangles  sacrificed
      A                   2          22
      B                   1          19
      total               3          41

      """
    expect run_command("write camera list -o out --margin 2") == CommandResult { stdout }
  })
}

test "a margin may cover a dropped box, and another rectangle" with scenarios {
  with_tool(() => {
    write_row_of_nine("guide vega 1 0-44 5-9")
    stdout = """
      amplifier  sensor x  sensor y  own x  own y  good pixels
      A          0-3       4-6       0-3    4-6             10
      A          4-6       4-6       4-6    4-6              8
      A          8-10      4-6       8-10   4-6              8
      A          13-15     4-6       13-15  4-6              8
      A          19-21     4-6       19-21  4-6              8
      A          26-28     4-6       26-28  4-6              8
      A          34-36     4-6       34-36  4-6              8
      A          43-45     4-6       43-45  4-6              8

      amplifier  rectangles  sacrificed
      A                   8          66
      total               8          66

      box   rank  state    bad  sacrificed
      vega     1  dropped    9          39

      """
    expect run_command("write camera list -o out --margin 1") == CommandResult { stdout }
  })
}

test "compare gives the old writer no margin" with scenarios {
  with_tool(() => {
    write_row_of_nine("guide vega 1 0-44 5-9")
    stdout = """
      amplifier  writer  rectangles  missed  sacrificed  protected
      A          old              8       0           8          0
      A          new              8       0          66          0
      total      old              8       0           8          0
      total      new              8       0          66          0

      box   writer  sacrificed
      vega  old              8
      vega  new             39

      """
    expect run_command("compare camera list --margin 1") == CommandResult { stdout }
  })
}

test "rectangles that a margin makes the same stay separate" with scenarios {
  with_tool(() => {
    write_inputs(two_strips, "bad 60 1\nbad 90 7\n")
    stdout = """
      amplifier  sensor x  sensor y  own x  own y  good pixels
      B          50-99     0-9       0-49   0-9            498
      B          50-99     0-9       0-49   0-9            498

      amplifier  rectangles  sacrificed
      A                   0           0
      B                   2         498
      total               2         498

      """
    expect run_command("write camera list -o out --margin 65535") == CommandResult { stdout }
  })
}

test "a margin of 0 grows nothing" with scenarios {
  with_tool(() => {
    write_inputs(one_strip, "bad 10 5\n")
    stdout = """
      amplifier  sensor x  sensor y  own x  own y  good pixels
      A          10        5         10     5                0

      amplifier  rectangles  sacrificed
      A                   1           0
      total               1           0

      """
    expect run_command("write camera list -o out --margin 0") == CommandResult { stdout }
  })
}

test "a margin stops short of the good pixels in a protected area or a kept box" with scenarios {
  with_tool(() => {
    write_inputs(one_strip, "bad 10 5\nprotect 12-15 0-9\nbad 30 5\nguide vega 1 25-35 5-9\n")
    stdout = """
      amplifier  sensor x  sensor y  own x  own y  good pixels
      A          8-11      3-7       8-11   3-7             19
      A          30        3-5       30     3-5              2

      amplifier  rectangles  sacrificed
      A                   2          21
      total               2          21

      box   rank  state  bad  sacrificed
      vega     1  kept     1           0

      """
    stderr = """
      badpix: margin cut short: A 8-11 3-7
      badpix: margin cut short: A 30 3-5

      """
    expect run_command("write camera list -o out --need 1 --margin 2")
      == CommandResult { stdout, stderr }
  })
}

test "write warns that a box took a column's margin away, and compare doesn't" with scenarios {
  with_tool(() => {
    write_inputs(tall_amplifier, "bad 100 0-2047\nguide v 1 90-121 500-531\n")
    stdout = """
      amplifier  sensor x  sensor y  own x  own y   good pixels
      A          100       0-2047    100    0-2047            0

      amplifier  rectangles  sacrificed
      A                   1           0
      total               1           0

      box  rank  state  bad  sacrificed
      v       1  kept    32           0

      """
    expect run_command("write camera list -o out --margin 2 --need 1")
      == CommandResult { stdout, stderr: "badpix: margin cut short: A 100 0-2047\n" }
    expect run_command("compare camera list --margin 2").stderr == ""
  })
}

test "the warnings name just the rectangles that are smaller than the edges alone would leave them" (
  corners: [Corner; 4],
  seed: u64,
) with scenarios {
  camera = quadrants(corners)
  margin = each(0, 1, 3)
  with_tool(() => {
    write_generated(camera, starry_night(seed))
    plain = listed_rects(run_command("write camera list -o out").stdout)
    written = run_command("write camera list -o out --margin {margin}")
    grown = listed_rects(written.stdout)
    expect grown.size == plain.size

    var expected = ""
    for index, row in grown {
      amplifier = camera.amplifiers.first_where(each => each.name == row.amplifier)
        else panic("no {row.amplifier}")
      if row.area != slow_model.grown(plain[index].area, margin, pixels([amplifier.area])) {
        expected.add("badpix: margin cut short: {row.amplifier} {row.spans}\n")
      }
    }

    expect written.exit_code == 0 and written.stderr == expected
  })
}

test "rectangles that are cut short to the same one each get a warning" with scenarios {
  with_tool(() => {
    write_inputs(two_strips, "bad 60 1\nbad 70 7\nprotect 90 0-9\n")
    expect run_command("write camera list -o out --margin 65535").stderr
      == "badpix: margin cut short: B 50-89 0-9\n".repeat(2)
  })
}

test "there's no warning unless the file was saved" with scenarios {
  with_tool(() => {
    write_file("list", "bad 10 5\nprotect 11 5\n")
    expect run_command("write camera list -o no/out --margin 1")
      == failure(3, "no/out: no such file or folder")
    expect run_command("write camera list -o out --margin 1 --need 1")
      == failure(4, "too few guide boxes: 0 kept, 1 needed; no box was dropped")
  })
}

test "a margin of 0 is the same as none" with scenarios {
  zero = each("0", "000000000000000000000000")
  with_tool(() => {
    write_row_of_nine(three_stars)
    expect run_command("write camera list -o out --margin {zero}")
      == run_command("write camera list -o plain")
    expect read_file_bytes("out") == read_file_bytes("plain")
    expect run_command("compare camera list --margin {zero}") == run_command("compare camera list")
  })
}

test "a margin has to be digits, from 0 to 65535" with scenarios {
  command = each("write camera list -o out", "compare camera list")
  with_tool(() => {
    for margin in ["", "65536", "99999999999999999999999", "-1", "-0", "+1", "1.0", "1_0", "-x"] {
      for option in ["--margin={margin}", "--margin {margin}"] {
        refused = run_command("{command} {option}")
        expect refused.exit_code == 2
          and refused.stdout == ""
          and refused.stderr.contains("--margin")
      }
    }

    expect read_file("out") == "last night's"
  })
}

test "an option that's given twice is a mistake, even if the values agree" with scenarios {
  (arguments, name) = each(
    ("write camera list --out out --need 5 --need 0", "--need"),
    ("write camera list --need=0 -o out --need 0", "--need"),
    ("write camera list -o out --margin x --margin 1", "--margin"),
    ("write camera list -o out --margin 1 --margin 1", "--margin"),
    ("compare camera list --margin 1 --margin=1", "--margin"),
    ("write camera list --out out --out out", "--out"),
    ("write camera list --out other -o out", "--out"),
    ("write camera list -o out --out other", "--out"),
    ("write camera list -oout -o other", "--out"),
  )
  with_tool(() => {
    refused = run_command(arguments)
    expect refused.exit_code == 2 and refused.stdout == ""
    expect refused.stderr.contains("{name} was given twice")
    expect read_file("out") == "last night's" and read_file("other") is none
  })
}

test "the help explains the margin" with scenarios {
  command = each("--help", "write --help", "compare --help")
  with_tool(() => { expect run_command(command).stdout.contains("--margin N") })
}
