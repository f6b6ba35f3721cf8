// How --margin grows the rectangles, and the warnings when it's cut short.
import server/scenarios { CommandResult, read_file_bytes, run_command, write_file }
import ../main { with_tool }
import ./inputs {
  one_strip, tall_amplifier, three_stars, two_strips, write_inputs, write_row_of_nine,
}
import ./outputs { failure }

test "a margin grows each rectangle, and its good pixels are sacrificed" with scenarios {
  with_tool(() => {
    write_inputs(one_strip, "bad 10 5\nbad 30 3-9\n")
    stdout = """
      amplifier  sensor x  sensor y  own x  own y  good pixels
      A          9-11      4-6       9-11   4-6              8
      A          29-31     2-9       29-31  2-9             17

      amplifier  rectangles  sacrificed
      A                   2          25
      total               2          25

      """
    expect run_command("write camera list -o out --margin 1") == CommandResult { stdout }
  })
}

test "a margin stops at its amplifier's edges" with scenarios {
  with_tool(() => {
    write_inputs(two_strips, "bad 0 0\nbad 49 5\nbad 60 1\n")
    stdout = """
      amplifier  sensor x  sensor y  own x  own y  good pixels
      A          0-2       0-2       0-2    0-2              8
      A          47-49     3-7       47-49  3-7             14
      B          58-62     0-3       37-41  6-9             19

      amplifier  rectangles  sacrificed
      A                   2          22
      B                   1          19
      total               3          41

      """
    expect run_command("write camera list -o out --margin 2") == CommandResult { stdout }
  })
}

test "a margin may cover a dropped box, and another rectangle" with scenarios {
  with_tool(() => {
    write_row_of_nine("guide vega 1 0-44 5-9")
    stdout = """
      amplifier  sensor x  sensor y  own x  own y  good pixels
      A          0-3       4-6       0-3    4-6             10
      A          4-6       4-6       4-6    4-6              8
      A          8-10      4-6       8-10   4-6              8
      A          13-15     4-6       13-15  4-6              8
      A          19-21     4-6       19-21  4-6              8
      A          26-28     4-6       26-28  4-6              8
      A          34-36     4-6       34-36  4-6              8
      A          43-45     4-6       43-45  4-6              8

      amplifier  rectangles  sacrificed
      A                   8          66
      total               8          66

      box   rank  state    bad  sacrificed
      vega     1  dropped    9          39

      """
    expect run_command("write camera list -o out --margin 1") == CommandResult { stdout }
  })
}

test "rectangles that a margin makes the same stay separate" with scenarios {
  with_tool(() => {
    write_inputs(two_strips, "bad 60 1\nbad 90 7\n")
    stdout = """
      amplifier  sensor x  sensor y  own x  own y  good pixels
      B          50-99     0-9       0-49   0-9            498
      B          50-99     0-9       0-49   0-9            498

      amplifier  rectangles  sacrificed
      A                   0           0
      B                   2         498
      total               2         498

      """
    expect run_command("write camera list -o out --margin 65535") == CommandResult { stdout }
  })
}

test "a margin of 0 grows nothing" with scenarios {
  with_tool(() => {
    write_inputs(one_strip, "bad 10 5\n")
    stdout = """
      amplifier  sensor x  sensor y  own x  own y  good pixels
      A          10        5         10     5                0

      amplifier  rectangles  sacrificed
      A                   1           0
      total               1           0

      """
    expect run_command("write camera list -o out --margin 0") == CommandResult { stdout }
  })
}

test "a margin of 0 is the same as none" with scenarios {
  zero = each("0", "000000000000000000000000")
  with_tool(() => {
    write_row_of_nine(three_stars)
    expect run_command("write camera list -o out --margin {zero}")
      == run_command("write camera list -o plain")
    expect read_file_bytes("out") == read_file_bytes("plain")
    expect run_command("compare camera list --margin {zero}") == run_command("compare camera list")
  })
}

test "a margin stops short of the good pixels in a protected area or a kept box" with scenarios {
  with_tool(() => {
    write_inputs(one_strip, "bad 10 5\nprotect 12-15 0-9\nbad 30 5\nguide vega 1 25-35 5-9\n")
    stdout = """
      amplifier  sensor x  sensor y  own x  own y  good pixels
      A          8-11      3-7       8-11   3-7             19
      A          30        3-5       30     3-5              2

      amplifier  rectangles  sacrificed
      A                   2          21
      total               2          21

      box   rank  state  bad  sacrificed
      vega     1  kept     1           0

      """
    stderr = """
      badpix: margin cut short: A 8-11 3-7
      badpix: margin cut short: A 30 3-5

      """
    expect run_command("write camera list -o out --need 1 --margin 2")
      == CommandResult { stdout, stderr }
  })
}

test "a blind box stops a margin too" with scenarios {
  with_tool(() => {
    write_inputs(one_strip, "bad 10-13 3-6\nguide v 1 10-15 3-6\n")
    stdout = """
      amplifier  sensor x  sensor y  own x  own y  good pixels
      A          9-13      2-7       9-13   2-7             14

      amplifier  rectangles  sacrificed
      A                   1          14
      total               1          14

      box  rank  state  bad  sacrificed
      v       1  blind   16           0

      """
    expect run_command("write camera list -o out --margin 1")
      == CommandResult { stdout, stderr: "badpix: margin cut short: A 9-13 2-7\n" }
  })
}

test "write warns that a box took a column's margin away, and compare doesn't" with scenarios {
  with_tool(() => {
    write_inputs(tall_amplifier, "bad 100 0-2047\nguide v 1 90-121 500-531\n")
    stdout = """
      amplifier  sensor x  sensor y  own x  own y   good pixels
      A          100       0-2047    100    0-2047            0

      amplifier  rectangles  sacrificed
      A                   1           0
      total               1           0

      box  rank  state  bad  sacrificed
      v       1  kept    32           0

      """
    expect run_command("write camera list -o out --margin 2 --need 1")
      == CommandResult { stdout, stderr: "badpix: margin cut short: A 100 0-2047\n" }
    expect run_command("compare camera list --margin 2").stderr == ""
  })
}

test "rectangles that are cut short to the same one each get a warning" with scenarios {
  with_tool(() => {
    write_inputs(two_strips, "bad 60 1\nbad 70 7\nprotect 90 0-9\n")
    expect run_command("write camera list -o out --margin 65535").stderr
      == "badpix: margin cut short: B 50-89 0-9\n".repeat(2)
  })
}

test "there's no warning unless the file was saved" with scenarios {
  with_tool(() => {
    write_file("list", "bad 10 5\nprotect 11 5\n")
    expect run_command("write camera list -o no/out --margin 1")
      == failure(3, "no/out: no such file or folder")
    expect run_command("write camera list -o out --margin 1 --need 1")
      == failure(4, "too few guide boxes: 0 kept, 1 needed; no box was dropped")
  })
}
