// Loads a defect file with the old reader, and finds out what the guider would see.
import ./boxes { Verdict }
import ./camera { Amplifier, Camera }
import ./counting { count_on, count_sacrificed }
import ./defects { Defects, GuideBox }
import ./geometry { Rect, covers }
import ./legacy { Mask }
import ./tally { Tally, Window, count_bad, is_harmless, shows }

// One of a file's rectangles, and the number of good pixels under it.
pub data Slot { own: Rect, on_sensor: Rect, sacrificed: Int }

// What a file does to one amplifier.
pub data Finding { amplifier: Amplifier, slots: List<Slot>, tally: Tally }

// What a file does to one guide box.
pub data BoxCount { box: GuideBox, bad: Int = 0, sacrificed: Int = 0 }

// What a file does to each amplifier, and to each box with the most wanted first.
pub data Reading { findings: List<Finding>, box_counts: List<BoxCount> }

pub type Fault =
  | unreadable(Text)
  | crosses_boundary
  | misses_bad_pixel
  | masks_protected_pixel
  | masks_spared_box

// Each of the old reader's answers so far showed the pixels in `masked`, and no others.
spec fn reader_showed(masked: [Rect]) -> Bool {
  every Mask.rows(_, area) returned rows { shows(rows, area, masked) }
}

// The counts are for the amplifier's whole area, and for each of its slots.
spec fn Finding.is_exact(self, masked: [Rect], defects: Defects) -> Bool {
  @tally.is_exact(@amplifier.area, masked, defects) and every slot in @slots {
    slot.sacrificed == count_sacrificed(slot.on_sensor, masked, defects)
  }
}

// These are the slots that the old reader listed at this position, and they fit the amplifier.
spec fn Finding.has_slots_of(self, index: Int) -> Bool {
  (every slot in @slots { @amplifier.to_sensor(slot.own) == slot.on_sensor })
    and any Mask.slots(_, asked) returned listed {
      asked == index and listed == @slots.map(slot => slot.own)
    }
}

// There are no pixels in a gap between amplifiers, or beyond the sensor.
spec fn BoxCount.is_exact(self, amplifiers: [Amplifier], masked: [Rect], bad: [Rect]) -> Bool {
  @bad == count_on(amplifiers, @box.area, (x, y) => covers(bad, x, y))
    and @sacrificed
      == count_on(amplifiers, @box.area, (x, y) => covers(masked, x, y) and not covers(bad, x, y))
}

// The counts are true of whichever pixels the old reader showed.
spec fn BoxCount.is_faithful(self, camera: Camera, defects: Defects) -> Bool {
  every masked: List<Rect> {
    if reader_showed(masked) and camera.has_no_overlap() {
      @is_exact(camera.amplifiers, masked, defects.bad)
    }
  }
}

// There's a finding for each amplifier and a count for each box, and they're true of whichever
// pixels the old reader showed.
spec fn Reading.is_faithful(self, camera: Camera, defects: Defects) -> Bool {
  @findings.map(finding => finding.amplifier) == camera.amplifiers
    and (every index, finding in @findings { finding.has_slots_of(index) })
    and (every masked: List<Rect> {
      if reader_showed(masked) {
        every finding in @findings { finding.is_exact(masked, defects) }
      }
    })
    and @box_counts.map(count => count.box) == boxes.ranked(defects.boxes)
    and every count in @box_counts { count.is_faithful(camera, defects) }
}

// A call for each row is slow, and one for a whole amplifier would hold several copies of its mask.
const rows_per_call = 64

fn tally_area(mask: Mask, area: Rect, defects: Defects) -> Tally {
  claim every masked: List<Rect> {
    if reader_showed(masked) { result.is_exact(area, masked, defects) }
  }

  var rows = List<List<Bool>>()
  for bottom in area.bottom..area.top + 1 by rows_per_call {
    invariant rows.size == min(bottom, area.top + 1) - area.bottom
    invariant every masked: List<Rect> {
      if reader_showed(masked) { shows(rows, area, masked) }
    }

    rows.append(mask.rows(Rect { ..area, bottom, top: min(bottom + rows_per_call - 1, area.top) }))
  }

  Window { area, rows }.tally(defects)
}

fn examine(mask: Mask, index: Size, amplifier: Amplifier, defects: Defects) -> Finding {
  claim if succeeds { result.amplifier == amplifier and result.has_slots_of(index) }
  claim if succeeds {
    every masked: List<Rect> {
      if reader_showed(masked) { result.is_exact(masked, defects) }
    }
  }

  var slots = List<Slot>()
  for own in mask.slots(index) {
    on_sensor = amplifier.to_sensor(own) else fail Fault.crosses_boundary
    slots.push(Slot { own, on_sensor, sacrificed: tally_area(mask, on_sensor, defects).sacrificed })
  }

  Finding { amplifier, slots, tally: tally_area(mask, amplifier.area, defects) }
}

// A box may reach far beyond the sensor, so this reads only its parts that are on an amplifier.
fn count_box(mask: Mask, box: GuideBox, camera: Camera, defects: Defects) -> BoxCount {
  claim result.box == box and result.is_faithful(camera, defects)

  var count = BoxCount { box }
  for index, amplifier in camera.amplifiers {
    invariant every masked: List<Rect> {
      if reader_showed(masked) and camera.has_no_overlap() {
        count.is_exact(camera.amplifiers[..index], masked, defects.bad)
      }
    }

    proof counting.count_by_amplifier(box.area, camera, index, defects.bad)
    part = amplifier.area.intersection(box.area) else continue
    count.bad += count_bad(part, defects)
    count.sacrificed += tally_area(mask, part, defects).sacrificed
  }

  count
}

pub fn read_back(camera: Camera, defects: Defects, file: [u8]) -> Reading {
  claim before Mask.load(layout, loaded) { layout == camera and loaded == file }
  claim if succeeds { result.is_faithful(camera, defects) }

  mask = Mask.load(camera, file) catch e { fail Fault.unreadable(e.message) }
  var findings = List<Finding>(), box_counts = List<BoxCount>()
  for index, amplifier in camera.amplifiers {
    findings.push(examine(mask, index, amplifier, defects))
  }

  for box in boxes.ranked(defects.boxes) { box_counts.push(count_box(mask, box, camera, defects)) }
  Reading { findings, box_counts }
}

// Like `read_back`, but fails unless the file is fit for the guider and spares each box that these
// verdicts say it does.
pub fn verify(camera: Camera, defects: Defects, file: [u8], verdicts: [Verdict] = []) -> Reading {
  proved require boxes.are_in_order(verdicts, defects)
  claim before Mask.load(layout, loaded) { layout == camera and loaded == file }
  claim if succeeds { result.is_faithful(camera, defects) }
  claim if succeeds {
    every masked: List<Rect> {
      if reader_showed(masked) {
        every amplifier in camera.amplifiers { is_harmless(amplifier.area, masked, defects) }
      }
    }
  }

  claim if succeeds {
    every finding in result.findings {
      finding.tally.is_safe()
        and every slot in finding.slots { finding.amplifier.area.contains(slot.on_sensor) }
    }
  }

  claim if succeeds {
    result.box_counts.size == verdicts.size and every index, count in result.box_counts {
      count.box == verdicts[index].box
        and if verdicts[index].state.is_spared { count.sacrificed == 0 }
    }
  }

  reading = read_back(camera, defects, file)
  findings = reading.findings
  if findings.any(finding => finding.tally.missed != 0) { fail Fault.misses_bad_pixel }
  if findings.any(finding => finding.tally.protected_lost != 0) { fail Fault.masks_protected_pixel }
  for index, verdict in verdicts {
    if verdict.state.is_spared and reading.box_counts[index].sacrificed != 0 {
      fail Fault.masks_spared_box
    }
  }

  reading
}

pub fn total(findings: [Finding]) -> Tally {
  claim result.sacrificed == findings.sum(finding => finding.tally.sacrificed)
  claim result.missed == findings.sum(finding => finding.tally.missed)
  claim result.protected_lost == findings.sum(finding => finding.tally.protected_lost)

  var sum = Tally {}
  for finding in findings { sum.add(finding.tally) }
  sum
}
