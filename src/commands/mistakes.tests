// A mistake in an input file is reported, and nothing is saved.
import server/scenarios { read_file, run_command, write_file }
import ../main { with_tool }
import ./inputs { tall_amplifier, tonight, write_inputs }
import ./outputs { failure }

test "a mistake is reported with its file, and nothing is overwritten" with scenarios {
  with_tool(() => {
    write_file("typo", "bad 1 1\nbad 100 1")
    expect run_command("write camera typo -o out")
      == failure(2, "typo:2: a bad pixel here isn't on any amplifier")
    expect run_command("write list camera -o out")
      == failure(2, "list:1: expected: amplifier NAME X Y CORNER")
    expect run_command("write camera lost -o out") == failure(2, "lost: no such file or folder")
    expect run_command("write camera list -o list") == failure(2, "--out would overwrite list")
    expect run_command("write camera list -o camera") == failure(2, "--out would overwrite camera")
    expect run_command("write camera list -o no/out")
      == failure(3, "no/out: no such file or folder")
    expect read_file("out") == "last night's" and read_file("list") == tonight
  })
}

test "a bad range can't cross a gap between amplifiers" with scenarios {
  with_tool(() => {
    camera = "amplifier A 0-9 0-9 lower-left\namplifier B 12-21 0-9 lower-right\n"
    write_inputs(camera, "bad 3 3\nbad 9-12 4\n")
    expect run_command("write camera list -o out")
      == failure(2, "list:2: a bad pixel here isn't on any amplifier")
    expect read_file("out") == "last night's"
  })
}

test "a line with an unknown keyword is told all three" with scenarios {
  with_tool(() => {
    write_file("list", "giude vega 1 0-9 0-9\n")
    expect run_command("write camera list -o out")
      == failure(2, "list:1: expected: bad X Y, protect X Y, or guide NAME RANK X Y")
  })
}

test "a mistake in a box is reported with its line" with scenarios {
  with_tool(() => {
    write_file("list", "guide vega 1 0-9 0-9\nguide vega 2 20-29 0-9\n")
    expect run_command("write camera list -o out")
      == failure(2, "list:2: an earlier box has this name")
    write_file("list", "guide vega 0 0-9 0-9\n")
    expect run_command("write camera list -o out")
      == failure(2, "list:1: expected a rank from 1 to 65535")
  })
}

test "a list that was cut short leaves the last file alone" with scenarios {
  command = each("write camera list -o out", "compare camera list")
  with_tool(() => {
    for (list, line) in [("bad 3 4\nbad 12 40", 2), ("", 1)] {
      write_inputs(tall_amplifier, list)
      expect run_command(command)
        == failure(2, "list:{line}: the list may have been cut short, since it doesn't end with LF")
    }

    expect read_file("out") == "last night's"
  })
}
