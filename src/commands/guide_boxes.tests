// Which guide boxes write shows as kept, blind or dropped.
import server/scenarios { CommandResult, run_command }
import ../main { with_tool }
import ./inputs { one_strip, three_stars, two_strips, write_inputs, write_row_of_nine }
import ./outputs { failure, printed_rows }

test "write says which boxes it kept, and gives a turn to those after a dropped one"
    with scenarios {
  with_tool(() => {
    write_row_of_nine(three_stars)
    stdout = """
      amplifier  sensor x  sensor y  own x  own y  good pixels
      A          0         5         0      5                0
      A          2         5         2      5                0
      A          5         5         5      5                0
      A          9         5         9      5                0
      A          14        5         14     5                0
      A          20-27     5         20-27  5                6
      A          35        5         35     5                0
      A          44        5         44     5                0

      amplifier  rectangles  sacrificed
      A                   8           6
      total               8           6

      box     rank  state    bad  sacrificed
      vega       1  kept       5           0
      deneb      2  dropped    5           6
      altair    10  kept       0           0

      """
    expect run_command("write camera list -o out --need 2") == CommandResult { stdout }
  })
}

test "a tie between boxes goes to the name whose bytes come first" with scenarios {
  with_tool(() => {
    write_row_of_nine("guide g9 1 2-14 4-6\nguide g10 1 14-60 4-6\nprotect 1 5")
    stdout = """
      amplifier  sensor x  sensor y  own x  own y  good pixels
      A          0         5         0      5                0
      A          2-5       5         2-5    5                2
      A          9         5         9      5                0
      A          14        5         14     5                0
      A          20        5         20     5                0
      A          27        5         27     5                0
      A          35        5         35     5                0
      A          44        5         44     5                0

      amplifier  rectangles  sacrificed
      A                   8           2
      total               8           2

      box  rank  state    bad  sacrificed
      g10     1  kept       5           0
      g9      1  dropped    4           2

      """
    expect run_command("write camera list -o out") == CommandResult { stdout }
  })
}

test "a box that one amplifier can't spare asks nothing of another" with scenarios {
  with_tool(() => {
    on_b = [50, 52, 55, 59, 64, 70, 77, 85, 94].map(x => "\nbad {x} 5").join("")
    write_row_of_nine(
      "guide wide 1 36-64 4-6\nguide east 2 65-99 4-6\nprotect 0-35 5{on_b}",
      two_strips,
    )
    stdout = """
      amplifier  sensor x  sensor y  own x  own y  good pixels
      A          0         5         0      5                0
      A          2         5         2      5                0
      A          5         5         5      5                0
      A          9         5         9      5                0
      A          14        5         14     5                0
      A          20        5         20     5                0
      A          27        5         27     5                0
      A          35-44     5         35-44  5                8
      B          50-52     5         47-49  4                1
      B          55        5         44     4                0
      B          59        5         40     4                0
      B          64        5         35     4                0
      B          70        5         29     4                0
      B          77        5         22     4                0
      B          85        5         14     4                0
      B          94        5         5      4                0

      amplifier  rectangles  sacrificed
      A                   8           8
      B                   8           1
      total              16           9

      box   rank  state    bad  sacrificed
      wide     1  dropped    6           9
      east     2  kept       4           0

      """
    expect run_command("write camera list -o out") == CommandResult { stdout }
  })
}

test "a box may span a gap, and reach far beyond the sensor" with scenarios {
  with_tool(() => {
    write_row_of_nine(
      "guide sky 65535 0-65535 0-65535\nbad 65535 65535",
      "{one_strip}\namplifier B 65535 65535 upper-right",
    )
    rows = printed_rows(run_command("write camera list -o out").stdout)
    expect rows.last() == "sky 65535 dropped 10 1"
  })
}

test "a box is blind unless more than half of it is good pixels on amplifiers" with scenarios {
  with_tool(() => {
    write_inputs(one_strip, """
      bad 0-1 0-3
      guide half 1 0-3 0-3
      guide most 2 0-4 0-3
      guide edge 3 48-51 0-3
      guide corner 4 47-51 5-9

      """)
    stdout = """
      amplifier  sensor x  sensor y  own x  own y  good pixels
      A          0-1       0-3       0-1    0-3              0

      amplifier  rectangles  sacrificed
      A                   1           0
      total               1           0

      box     rank  state  bad  sacrificed
      half       1  blind    8           0
      most       2  kept     8           0
      edge       3  blind    0           0
      corner     4  kept     0           0

      """
    expect run_command("write camera list -o out --need 2") == CommandResult { stdout }
    expect run_command("write camera list -o out --need 3")
      == failure(4, "too few guide boxes: 2 kept, 3 needed; no box was dropped; blind: half, edge")
  })
}
