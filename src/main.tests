// Tests the command line. The tests of what the commands then do are in commands/, by topic.
import server/scenarios { read_file, run_command }
import ./commands/inputs { tonight, two_squares }

// Runs the real main, and the real C code, on a simulated machine.
pub fn with_tool(scene: fn()) {
  scenarios.run(
    main,
    autostart: false,
    files: [("camera", two_squares), ("list", tonight), ("out", "last night's")],
    scene,
  )
}

test "a need has to be a whole number" with scenarios {
  with_tool(() => {
    for need in ["", "-1", "-0", "+1", "1.0", "1e1", "1_0", "0x1", "two"] {
      refused = run_command("write camera list -o out --need={need}")
      expect refused.exit_code == 2 and refused.stderr.contains("has to be a whole number")
    }

    expect read_file("out") == "last night's"
  })
}

test "a margin has to be digits, from 0 to 65535" with scenarios {
  command = each("write camera list -o out", "compare camera list")
  with_tool(() => {
    for margin in ["", "65536", "99999999999999999999999", "-1", "-0", "+1", "1.0", "1_0", "-x"] {
      for option in ["--margin={margin}", "--margin {margin}"] {
        refused = run_command("{command} {option}")
        expect refused.exit_code == 2
          and refused.stdout == ""
          and refused.stderr.contains("--margin")
      }
    }

    expect read_file("out") == "last night's"
  })
}

test "an option that's given twice is a mistake, even if the values agree" with scenarios {
  (arguments, name) = each(
    ("write camera list --out out --need 5 --need 0", "--need"),
    ("write camera list --need=0 -o out --need 0", "--need"),
    ("write camera list -o out --margin x --margin 1", "--margin"),
    ("write camera list -o out --margin 1 --margin 1", "--margin"),
    ("compare camera list --margin 1 --margin=1", "--margin"),
    ("write camera list --out out --out out", "--out"),
    ("write camera list --out other -o out", "--out"),
    ("write camera list -o out --out other", "--out"),
    ("write camera list -oout -o other", "--out"),
  )
  with_tool(() => {
    refused = run_command(arguments)
    expect refused.exit_code == 2 and refused.stdout == ""
    expect refused.stderr.contains("{name} was given twice")
    expect read_file("out") == "last night's" and read_file("other") is none
  })
}

test "the help explains the margin" with scenarios {
  command = each("--help", "write --help", "compare --help")
  with_tool(() => { expect run_command(command).stdout.contains("--margin N") })
}
