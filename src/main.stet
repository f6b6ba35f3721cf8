// badpix write CAMERA DEFECTS --out FILE [--need N] [--margin N]
// badpix compare CAMERA DEFECTS [--margin N]
import cli
import io
import system
import ./audit { Reading }
import ./boxes { State, Verdict }
import ./camera { Camera, are_described_by }
import ./defect_file { slots_per_amplifier }
import ./defects { Defects }
import ./legacy { Legacy }
import ./margins { Margin }
import ./planner { Plan }
import ./report
import ./syntax { InvalidLine }
import ./writer

// Nothing is saved but to --out, and only the file that was planned for the camera, the list and
// the margin that the command line gave. It keeps the rules of SPEC.md and those for boxes, meets
// the need, and has passed the check through the old reader.
claim before io.save(path, saved) {
  any cli.read<Command>(_, _, _, _, _) returned command {
    command is :write(camera_file, defects_file, output)
      and path == output.out.path()
      and any planner.make_plan(camera, defects, margin) returned plan {
        saved == plan.written.file
          and were_read(camera, defects, camera_file, defects_file)
          and margin == value_of_digits(output.margin, 10)
          and writer.is_fit(saved, camera, defects)
          and plan.is_right(camera, defects)
          and count_usable(plan.verdicts, camera, defects) >= value_of_digits(output.need, 10)
          and audit.verify(camera, defects, saved, plan.verdicts) returned _
      }
  }
}

claim never uses files except [files.read, io.save]

// Writes the files that tell the guiding software which pixels to ignore.
// With --margin N, either command grows the new writer's rectangles by N pixels on each side.
// A side stops at its amplifier's edge, or before a good pixel in a protected area or a kept box.
// write warns of each rectangle that such a pixel stopped.
type Command =
  // write a file, and report what it sacrifices
  | write(camera: cli.File, defects: cli.File, Output)
  // compare the old and new writers, and save nothing
  | compare(camera: cli.File, defects: cli.File, Comparison)

// This stays as its digits, since it may be too large for an Int.
type WholeNumber = Text where it.bytes.parse_size_clamped() is not none, "has to be a whole number"

// An Int option would accept a sign.
type MarginDigits = Text
  where it.parse_digits(10) is some(number) and Margin.of(number) is not none,
    "has to be a whole number from 0 to 65535"

data Output {
  out: cli.File,               // the defect file to create or replace
  need: WholeNumber = "0",     // save nothing unless N guide boxes are kept and not blind
  margin: MarginDigits = "0",  // grow each rectangle by N pixels on each side
}

data Comparison {
  margin: MarginDigits = "0",  // grow the new writer's rectangles by N pixels on each side
}

Command is cli.Cli

Output is cli.Cli {
  out as "-o --out FILE", need as "--need N", margin as "--margin N"
}

Comparison is cli.Cli { margin as "--margin N" }

// Each case holds the message for the user.
type Failure = too_few_slots(Text) | invalid_input(Text) | write_failed(Text) | too_few_boxes(Text)

// These are what the two files said, and the list's last line was whole.
spec fn were_read(
  camera: Camera,
  defects: Defects,
  camera_file: cli.File,
  defects_file: cli.File,
) -> Bool {
  (any io.read_text(path, _) returned text {
    path == camera_file.path() and are_described_by(camera.amplifiers, text.lines())
  })
    and (any io.read_text(path, _) returned text {
      path == defects_file.path() and defects.are_listed_in(text.lines()) and text.ends_with("\n")
    })
    and defects.are_on(camera)
    and camera.has_no_overlap()
}

// The number of boxes that are shown as kept, and really are mostly good pixels.
spec fn count_usable(verdicts: [Verdict], camera: Camera, defects: Defects) -> Int {
  verdicts.count(verdict => {
    verdict.state is :kept and boxes.is_mostly_good(verdict.box, camera, defects.bad)
  })
}

// No file at all could keep the rules for the camera and the list that this command names.
spec fn is_hopeless(command: Command) -> Bool {
  (camera_file, defects_file) = match command {
    :write(camera, defects, _) | :compare(camera, defects, _) => (camera, defects)
  }

  any planner.make_plan(camera, defects, _) failed {
    were_read(camera, defects, camera_file, defects_file)
      and every file: List<u8> { not writer.is_fit(file, camera, defects) }
  }
}

fn parse_file<T: Owned>(file: cli.File, parse: fn(Str) -> T fails InvalidLine) -> T {
  text = io.read_text(file.path()) catch e { fail Failure.invalid_input("{e.unquoted()}") }
  parse(text) catch e {
    fail Failure.invalid_input("{file}:{e.number}: {e.problem.message}")
  }
}

fn read_inputs(camera_file: cli.File, defects_file: cli.File) -> (Camera, Defects) {
  claim if succeeds { were_read(result.0, result.1, camera_file, defects_file) }

  camera = parse_file(camera_file, text => Camera.parse(text))
  defects = parse_file(defects_file, text => Defects.parse(text, camera))
  (camera, defects)
}

fn plan_or_refuse(camera: Camera, defects: Defects, margin: MarginDigits) -> Plan {
  pixels = margin.parse_digits(10) else panic("a margin is digits")
  planner.make_plan(camera, defects, pixels) catch e {
    names = e.amplifiers.join(", ")
    fail Failure.too_few_slots(
      "{slots_per_amplifier} rectangles can't mask every bad pixel and spare the protected areas in: {names}"
    )
  }
}

fn check_or_panic(camera: Camera, defects: Defects, plan: Plan) -> Reading {
  proved require boxes.are_in_order(plan.verdicts, defects)

  audit.verify(camera, defects, plan.written.file, plan.verdicts) catch fault {
    panic("the new writer's file is wrong: {fault}")
  }
}

fn refuse_to_overwrite(input: cli.File, out: cli.File) {
  is_input = io.is_same_file(input.path(), out.path()) catch e {
    fail Failure.write_failed("{e.unquoted()}")
  }

  if is_input { fail Failure.invalid_input("--out would overwrite {input}") }
}

fn names_of(verdicts: [Verdict], state: State) -> List<Text> {
  verdicts.filter(verdict => verdict.state == state).map(verdict => verdict.box.name)
}

fn refuse_too_few_boxes(verdicts: [Verdict], need: WholeNumber) {
  kept = verdicts.count(verdict => verdict.state is :kept)
  if need.parse_digits(10) is some(needed) and kept >= needed { return }

  (dropped, blind) = (names_of(verdicts, :dropped), names_of(verdicts, :blind))
  var detail = if dropped.is_empty() {
    "no box was dropped"
  } else {
    "dropped: {dropped.join(", ")}"
  }

  if not blind.is_empty() { detail.add("; blind: {blind.join(", ")}") }
  fail Failure.too_few_boxes("too few guide boxes: {kept} kept, {need} needed; {detail}")
}

fn print(text: Str) {
  claim if succeeds { io.printed() == text.bytes }

  io.write_stdout(text) catch e { fail Failure.write_failed("the report is incomplete: {e}") }
}

fn warn(warnings: [Text]) {
  for warning in warnings { Log.line("badpix: {system.unquoted_line(warning)}") }
}

fn write(
  camera_file: cli.File,
  defects_file: cli.File,
  out: cli.File,
  need: WholeNumber,
  margin: MarginDigits,
) {
  // The report is about the file that was saved.
  claim before print(text) {
    any planner.make_plan(camera, defects, _) returned plan {
      were_read(camera, defects, camera_file, defects_file)
        and plan.is_right(camera, defects)
        and (any io.save(_, saved, _) returned _ { saved == plan.written.file })
        and any audit.verify(same_camera, same_defects, file, verdicts) returned reading {
          same_camera == camera
            and same_defects == defects
            and file == plan.written.file
            and verdicts == plan.verdicts
            and text == report.written(reading, verdicts)
        }
    }
  }

  claim if succeeds { print returned _ }

  // The warnings are about the file that was saved too, and a report that fails doesn't lose them.
  claim before warn(warnings) {
    any planner.make_plan(_, _, _) returned plan {
      (any io.save(_, saved, _) returned _ { saved == plan.written.file })
        and warnings == report.margin_warnings(plan.written.shortfalls)
    }
  }

  claim after io.save(_, _) returned _ { warn called }

  (camera, defects) = read_inputs(camera_file, defects_file)
  refuse_to_overwrite(camera_file, out)
  refuse_to_overwrite(defects_file, out)

  plan = plan_or_refuse(camera, defects, margin)
  refuse_too_few_boxes(plan.verdicts, need)
  reading = check_or_panic(camera, defects, plan)
  io.save(out.path(), plan.written.file) catch e { fail Failure.write_failed("{e.unquoted()}") }
  warn(report.margin_warnings(plan.written.shortfalls))
  print(report.written(reading, plan.verdicts))
}

fn compare(camera_file: cli.File, defects_file: cli.File, margin: MarginDigits) {
  claim io.save never called

  (camera, defects) = read_inputs(camera_file, defects_file)
  old_file = Legacy.write(camera, defects.bad)
  old_reading = audit.read_back(camera, defects, old_file) catch fault {
    panic("the old writer's file is malformed: {fault}")
  }

  plan = plan_or_refuse(camera, defects, margin) catch refusal {
    print(report.comparison(old_reading, none))
    fail refusal
  }

  print(report.comparison(old_reading, check_or_panic(camera, defects, plan)))
}

fn run(command: Command) {
  match command {
    :write(camera, defects, output) =>
      write(camera, defects, output.out, output.need, output.margin)
    :compare(camera, defects, comparison) => compare(camera, defects, comparison.margin)
  }
}

fn report_error(exit_code: u8, message: Str) -> u8 {
  io.report(exit_code, "badpix: {system.unquoted_line(message)}")
}

fn main() -> u8 {
  claim before report_error(exit_code, _) {
    if exit_code == 1 {
      any cli.read<Command>(_, _, _, _, _) returned command { is_hopeless(command) }
    }
  }

  command = cli.read<Command>("badpix", reject_repeats: true) catch e { return cli.report(e) }
  run(command) catch failure {
    return match failure {
      :too_few_slots(message) => report_error(1, message)
      :invalid_input(message) => report_error(2, message)
      :write_failed(message) => report_error(3, message)
      :too_few_boxes(message) => report_error(4, message)
    }
  }

  0
}
