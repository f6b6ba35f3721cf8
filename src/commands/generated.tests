// On generated inputs, both commands agree with the slow model and the old reader.
import server/scenarios { read_file, run_command }
import ../camera { Camera, Corner }
import ../defects { Defects }
import ../legacy { Legacy, Mask }
import ../main { with_tool }
import ../samples { Night, masked_pixels, pixels, quadrants, small_sensor, starry_night }
import ../slow_model { count_mistakes }
import ../tally { Tally }
import ./inputs { write_generated }
import ./outputs { listed_rects, printed_rows, saved_mask }

fn expect_write_report(stdout: Str, camera: Camera, mask: Mask, defects: Defects) {
  rows = printed_rows(stdout)
  listed = listed_rects(stdout)
  for row in listed {
    expect row.good_pixels == "{count_mistakes(mask, row.area, defects).sacrificed}"
  }

  expect pixels(listed.map(row => row.area)) == masked_pixels(mask)

  // Each of the two tables has a heading, and there's a blank line and a total, but nothing more.
  expect rows.size == listed.size + camera.amplifiers.size + 4
  for index, amplifier in camera.amplifiers {
    sacrificed = count_mistakes(mask, amplifier.area, defects).sacrificed
    expect rows.has("{amplifier.name} {mask.slots(index).size} {sacrificed}")
  }

  expect rows.last()
    == "total {listed.size} {count_mistakes(mask, small_sensor, defects).sacrificed}"
}

fn cells(tally: Tally) -> Text { "{tally.missed} {tally.sacrificed} {tally.protected_lost}" }

fn expect_comparison(stdout: Str, writer: Str, camera: Camera, mask: Mask, defects: Defects) {
  rows = printed_rows(stdout)
  var slots = 0
  for index, amplifier in camera.amplifiers {
    counts = cells(count_mistakes(mask, amplifier.area, defects))
    slots += mask.slots(index).size
    expect rows.has("{amplifier.name} {writer} {mask.slots(index).size} {counts}")
  }

  expect rows.has("total {writer} {slots} {cells(count_mistakes(mask, small_sensor, defects))}")
}

test "what's printed is what the old reader finds in the files" (corners: [Corner; 4], night: Night)
    with scenarios {
  option = each("", " --margin 1", " --margin 4")
  camera = quadrants(corners)
  defects = night.defects()
  with_tool(() => {
    write_generated(camera, defects)
    written = run_command("write camera list -o out{option}")
    compared = run_command("compare camera list{option}")
    old_mask = Mask.load(camera, Legacy.write(camera, defects.bad))
    expect_comparison(compared.stdout, "old", camera, old_mask, defects)
    if not slow_model.crowded_names(camera, defects).is_empty() {
      expect written.exit_code == 1 and compared.exit_code == 1
      expect read_file("out") == "last night's"
      return
    }

    expect written.exit_code == 0 and compared.exit_code == 0
    mask = saved_mask(camera)
    expect count_mistakes(mask, small_sensor, defects) is Tally { missed: 0, protected_lost: 0, .. }
    expect_write_report(written.stdout, camera, mask, defects)
    expect_comparison(compared.stdout, "new", camera, mask, defects)
  })
}

test "the boxes' rows are the model's, with what the old reader finds in the files" (
  corners: [Corner; 4],
  seed: u64,
) with scenarios {
  camera = quadrants(corners)
  defects = starry_night(seed)
  verdicts = slow_model.verdicts(camera, defects)
  option = each("", " --margin 2")
  with_tool(() => {
    write_generated(camera, defects)
    written = printed_rows(run_command("write camera list -o out{option}").stdout)
    mask = saved_mask(camera)
    compared = printed_rows(run_command("compare camera list{option}").stdout)
    old_mask = Mask.load(camera, Legacy.write(camera, defects.bad))
    for index, (box, is_spared) in verdicts {
      bad = pixels(defects.bad).intersection(pixels([box.area])).size
      sacrificed = count_mistakes(mask, box.area, defects).sacrificed
      is_blind = slow_model.is_blind(box, camera, defects)
      state = if not is_spared { "dropped" } else if is_blind { "blind" } else { "kept" }
      expect written.last_items(verdicts.size)[index]
        == "{box.name} {box.rank} {state} {bad} {sacrificed}"
      expect compared.last_items(2 * (verdicts.size - index))[..2] == [
        "{box.name} old {count_mistakes(old_mask, box.area, defects).sacrificed}",
        "{box.name} new {sacrificed}",
      ]

      // A dropped box that lost nothing could have been spared.
      expect is_spared == (sacrificed == 0)
    }
  })
}

test "a need is met just if that many boxes are kept and not blind" (
  corners: [Corner; 4],
  seed: u64,
) with scenarios {
  camera = quadrants(corners)
  defects = starry_night(seed)
  spared = slow_model.verdicts(camera, defects).filter(entry => entry.1).map(entry => entry.0)
  blind = spared.filter(box => slow_model.is_blind(box, camera, defects)).map(box => box.name)
  kept = spared.size - blind.size
  with_tool(() => {
    write_generated(camera, defects)
    refused = run_command("write camera list -o out --need {kept + 1}")
    expect refused.exit_code == 4 and read_file("out") == "last night's"
    expect refused.stderr.contains(": {kept} kept, ")
    expect refused.stderr.trim().cut_text("; blind: ").1
      == if blind.is_empty() { none } else { blind.join(", ") }
    expect run_command("write camera list -o out --need {kept}").exit_code == 0
  })
}

test "the warnings name just the rectangles that are smaller than the edges alone would leave them" (
  corners: [Corner; 4],
  seed: u64,
) with scenarios {
  camera = quadrants(corners)
  margin = each(0, 1, 3)
  with_tool(() => {
    write_generated(camera, starry_night(seed))
    plain = listed_rects(run_command("write camera list -o out").stdout)
    written = run_command("write camera list -o out --margin {margin}")
    grown = listed_rects(written.stdout)
    expect grown.size == plain.size

    var expected = ""
    for index, row in grown {
      amplifier = camera.amplifiers.first_where(each => each.name == row.amplifier)
        else panic("no {row.amplifier}")
      if row.area != slow_model.grown(plain[index].area, margin, pixels([amplifier.area])) {
        expected.add("badpix: margin cut short: {row.amplifier} {row.spans}\n")
      }
    }

    expect written.exit_code == 0 and written.stderr == expected
  })
}
