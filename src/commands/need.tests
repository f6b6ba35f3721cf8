// With --need, write saves nothing unless enough guide boxes are kept.
import server/scenarios { read_file, read_file_bytes, run_command }
import ../main { with_tool }
import ./inputs { tall_amplifier, three_stars, write_inputs, write_row_of_nine }
import ./outputs { failure, too_crowded }

test "a need that's met changes nothing" with scenarios {
  need = each("0", "1", "002")
  with_tool(() => {
    write_row_of_nine(three_stars)
    expect run_command("write camera list -o out --need {need}")
      == run_command("write camera list -o plain")
    expect read_file_bytes("out") == read_file_bytes("plain")
  })
}

test "too few kept boxes leave the last file alone" with scenarios {
  need = each("3", "65536", "99999999999999999999999")
  with_tool(() => {
    write_row_of_nine("guide all 20 0-49 0-9\n{three_stars}")
    expect run_command("write camera list -o out --need {need}")
      == failure(4, "too few guide boxes: 2 kept, {need} needed; dropped: deneb, all")
    write_row_of_nine(three_stars)
    expect run_command("write camera list -o out --need {need}")
      == failure(4, "too few guide boxes: 2 kept, {need} needed; dropped: deneb")
    expect read_file("out") == "last night's"
  })
}

test "a list with no boxes keeps none" with scenarios {
  with_tool(() => {
    expect run_command("write camera list -o out --need 1")
      == failure(4, "too few guide boxes: 0 kept, 1 needed; no box was dropped")
    expect run_command("write camera list -o out --need 0").exit_code == 0
  })
}

test "a box that's all bad doesn't meet a need" with scenarios {
  with_tool(() => {
    write_inputs(tall_amplifier, "bad 90-140 490-540\nguide v 1 100-131 500-531\n")
    expect run_command("write camera list -o out --need 1")
      == failure(4, "too few guide boxes: 0 kept, 1 needed; no box was dropped; blind: v")
    expect read_file("out") == "last night's"
  })
}

test "neither a dropped box nor a blind one meets a need" with scenarios {
  with_tool(() => {
    write_row_of_nine("guide vega 1 0-14 4-6\nguide deneb 2 14-44 4-6\nguide spot 3 2 5")
    expect run_command("write camera list -o out --need 2")
      == failure(4, "too few guide boxes: 1 kept, 2 needed; dropped: deneb; blind: spot")
    expect read_file("out") == "last night's"
  })
}

test "blind boxes are named after dropped ones, and a dropped one is never blind" with scenarios {
  with_tool(() => {
    write_row_of_nine("guide z 3 0 5\nguide a 4 2 5\nguide sky 5 0-99 0-99\n{three_stars}")
    expect run_command("write camera list -o out --need 3")
      == failure(4, "too few guide boxes: 2 kept, 3 needed; dropped: deneb, sky; blind: z, a")
  })
}

test "a refusal or a mistake comes before too few boxes" with scenarios {
  with_tool(() => {
    write_row_of_nine("{three_stars}\nprotect 0-49 5")
    expect run_command("write camera list -o out --need 9") == too_crowded("A")
    write_row_of_nine(three_stars)
    expect run_command("write camera list -o list --need 9")
      == failure(2, "--out would overwrite list")
    write_row_of_nine("guide vega")
    expect run_command("write camera list -o out --need 9")
      == failure(2, "list:1: expected: guide NAME RANK X Y")
  })
}
