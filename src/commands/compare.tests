// What compare shows of each writer's file.
import server/scenarios { CommandResult, run_command, write_file }
import ../main { with_tool }
import ./inputs { crowded_list, tonight, write_row_of_nine }
import ./outputs { too_crowded }

test "compare shows what the old reader makes of each writer's file" with scenarios {
  with_tool(() => {
    write_file("list", "{tonight}protect 31-32 33\n")
    stdout = """
      amplifier  writer  rectangles  missed  sacrificed  protected
      A          old              8       0          34          2
      A          new              8       0           2          0
      B          old              1       0           0          0
      B          new              1       0           0          0
      total      old              9       0          34          2
      total      new              9       0           2          0

      """
    expect run_command("compare camera list") == CommandResult { stdout }
  })
}

test "compare counts the protected pixels that only the old writer masks" with scenarios {
  with_tool(() => {
    write_row_of_nine("protect 38-40 0-9")
    stdout = """
      amplifier  writer  rectangles  missed  sacrificed  protected
      A          old              8       0           8          3
      A          new              8       0           1          0
      total      old              8       0           8          3
      total      new              8       0           1          0

      """
    expect run_command("compare camera list") == CommandResult { stdout }
  })
}

test "compare shows what each writer sacrifices in each box" with scenarios {
  with_tool(() => {
    write_row_of_nine("guide vega 1 30-44 4-6\nguide deneb 2 0-29 4-6\nprotect 1 5")
    stdout = """
      amplifier  writer  rectangles  missed  sacrificed  protected
      A          old              8       0           8          0
      A          new              8       0           2          0
      total      old              8       0           8          0
      total      new              8       0           2          0

      box    writer  sacrificed
      vega   old              8
      vega   new              0
      deneb  old              0
      deneb  new              2

      """
    expect run_command("compare camera list") == CommandResult { stdout }
  })
}

test "compare gives the old writer no margin" with scenarios {
  with_tool(() => {
    write_row_of_nine("guide vega 1 0-44 5-9")
    stdout = """
      amplifier  writer  rectangles  missed  sacrificed  protected
      A          old              8       0           8          0
      A          new              8       0          66          0
      total      old              8       0           8          0
      total      new              8       0          66          0

      box   writer  sacrificed
      vega  old              8
      vega  new             39

      """
    expect run_command("compare camera list --margin 1") == CommandResult { stdout }
  })
}

test "compare still shows the old writer's file when the new one refuses" with scenarios {
  with_tool(() => {
    write_file("list", crowded_list())
    stdout = """
      amplifier  writer  rectangles  missed  sacrificed  protected
      A          old              8       0           2          2
      B          old              8       0           2          2
      total      old             16       0           4          4

      """
    expect run_command("compare camera list") == CommandResult { ..too_crowded("A, B"), stdout }
  })
}

test "compare has only the old writer's rows for boxes when the new one refuses" with scenarios {
  with_tool(() => {
    write_row_of_nine("guide vega 1 40-49 4-6\nprotect 0-49 5")
    stdout = """
      amplifier  writer  rectangles  missed  sacrificed  protected
      A          old              8       0           8          8
      total      old              8       0           8          8

      box   writer  sacrificed
      vega  old              4

      """
    expect run_command("compare camera list") == CommandResult { ..too_crowded("A"), stdout }
  })
}
