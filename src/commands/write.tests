// What write saves and reports, and that it never leaves the guider a damaged file.
import server/scenarios {
  CommandResult, check_all_or_nothing, check_concurrent, read_file, read_file_bytes, run_command,
  write_file,
}
import ../main { with_tool }
import ../samples { rect }
import ./inputs { crowded_list, tall_amplifier, two_strips, write_inputs }
import ./outputs { listed_rects, too_crowded }

test "write saves the file, and says what it sacrificed" with scenarios {
  with_tool(() => {
    stdout = """
      amplifier  sensor x  sensor y  own x  own y  good pixels
      A          1         1         1      1                0
      A          3         1         3      1                0
      A          10        10-13     10     10-13            2
      A          20        20        20     20               0
      A          25        25        25     25               0
      A          30        30        30     30               0
      A          35        35        35     35               0
      A          48-49     45        48-49  45               0
      B          50-51     45        48-49  4                0

      amplifier  rectangles  sacrificed
      A                   8           2
      B                   1           0
      total               9           2

      """
    expect run_command("write camera list --out out") == CommandResult { stdout }
    expect read_file_bytes("out") is some(file) and file.starts_with("BPR1") and file.size == 135
  })
}

test "a defect across four amplifiers is given in each one's own coordinates" with scenarios {
  camera = """
    amplifier A 0-9 0-9 lower-left
    amplifier B 10-19 0-9 lower-right
    amplifier C 0-9 10-19 upper-left
    amplifier D 10-19 10-19 upper-right

    """
  with_tool(() => {
    write_inputs(camera, "# dust\r\nbad 8-12 7-11\r\n")
    stdout = """
      amplifier  sensor x  sensor y  own x  own y  good pixels
      A          8-9       7-9       8-9    7-9              0
      B          10-12     7-9       7-9    7-9              0
      C          8-9       10-11     8-9    8-9              0
      D          10-12     10-11     7-9    8-9              0

      amplifier  rectangles  sacrificed
      A                   1           0
      B                   1           0
      C                   1           0
      D                   1           0
      total               4           0

      """
    expect run_command("write camera list -o out") == CommandResult { stdout }
  })
}

test "a list of only comments or blank lines masks nothing" with scenarios {
  with_tool(() => {
    write_inputs(tall_amplifier, each("# no defects tonight\n", "\n", " \r\n"))
    stdout = """
      amplifier  sensor x  sensor y  own x  own y  good pixels

      amplifier  rectangles  sacrificed
      A                   0           0
      total               0           0

      """
    expect run_command("write camera list -o out") == CommandResult { stdout }
  })
}

test "protecting pixels that were already spared costs no others" with scenarios {
  eleven = """
    bad 0 1140
    bad 0 1700
    bad 50 50
    bad 170 1460
    bad 340 2000
    bad 360 990
    bad 370 390
    bad 390 1120
    bad 400 1150
    bad 490 1120
    bad 490 1470

    """
  stdout = """
    amplifier  sensor x  sensor y   own x    own y      good pixels
    A          0         1140-1700  0        1140-1700          559
    A          50        50         50       50                   0
    A          170       1460       170      1460                 0
    A          340       2000       340      2000                 0
    A          360       990        360      990                  0
    A          370       390        370      390                  0
    A          390-400   1120-1150  390-400  1120-1150          339
    A          490       1120-1470  490      1120-1470          349

    amplifier  rectangles  sacrificed
    A                   8        1247
    total               8        1247

    """
  with_tool(() => {
    write_inputs(tall_amplifier, "{eleven}protect 410-441 1290-1321\n")
    expect run_command("write camera list -o out") == CommandResult { stdout }
    write_file("list", "{eleven}guide v 1 410-441 1290-1321\n")
    expect run_command("write camera list -o out").stdout.starts_with(stdout)

    // The choice is made without the margin, even one that then meets the box.
    grown = run_command("write camera list -o out --margin 60")
    expect listed_rects(grown.stdout).last()?.area == rect(442, 511, 1060, 1530)
    expect grown.stderr == "badpix: margin cut short: A 442-511 1060-1530\n"
  })
}

test "defects that don't fit leave the last file alone" with scenarios {
  with_tool(() => {
    write_file("list", crowded_list())
    expect run_command("write camera list -o out") == too_crowded("A, B")
    expect read_file("out") == "last night's"
  })
}

test "a refusal names only the amplifiers that are crowded" with scenarios {
  with_tool(() => {
    on_b = [50, 52, 55, 59, 64, 70, 77, 85, 94].map(x => "bad {x} 5\n").join("")
    write_inputs(two_strips, "bad 10 5\n{on_b}protect 0-99 5\n")
    expect run_command("write camera list -o out") == too_crowded("B")
    expect read_file("out") == "last night's"
  })
}

test "whatever fails, the guider has the last file or the new one" with scenarios {
  with_tool(() => check_all_or_nothing("write camera list -o out"))
}

test "two operators who write at once leave one whole file" with scenarios {
  with_tool(() => {
    write_file("other", "bad 70 7\n")
    check_concurrent("write camera list -o out", "write camera other -o out")
  })
}
