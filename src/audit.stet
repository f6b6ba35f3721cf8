// Loads a defect file with the old reader, and finds out what the guider would see.
import ./camera { Amplifier, Camera }
import ./defects { Defects }
import ./geometry { Rect }
import ./legacy { Mask }
import ./tally { Tally, Window }

// One of a file's rectangles, and the number of good pixels under it.
pub data Slot { own: Rect, on_sensor: Rect, sacrificed: Int }

// What a file does to one amplifier.
pub data Finding { amplifier: Amplifier, slots: List<Slot>, tally: Tally }

pub type Fault = unreadable(Text) | crosses_boundary | misses_bad_pixel | masks_protected_pixel

// A call for each row is slow, and one for a whole amplifier would hold several copies of its mask.
const rows_per_call = 64

fn tally_area(mask: Mask, area: Rect, defects: Defects) -> Tally {
  var rows = List<List<Bool>>()
  for bottom in area.bottom..=area.top by rows_per_call {
    rows.append(mask.rows(Rect { ..area, bottom, top: min(bottom + rows_per_call - 1, area.top) }))
  }

  Window { area, rows }.tally(defects)
}

fn examine(mask: Mask, index: Size, amplifier: Amplifier, defects: Defects) -> Finding {
  var slots = List<Slot>()
  for own in mask.slots(index) {
    on_sensor = amplifier.to_sensor(own) else fail Fault.crosses_boundary
    slots.push(Slot { own, on_sensor, sacrificed: tally_area(mask, on_sensor, defects).sacrificed })
  }

  Finding { amplifier, slots, tally: tally_area(mask, amplifier.area, defects) }
}

// Returns a finding for each amplifier.
pub fn read_back(camera: Camera, defects: Defects, file: [u8]) -> List<Finding> {
  mask = Mask.load(camera, file) catch e { fail Fault.unreadable(e.message) }
  var findings = List<Finding>()
  for index, amplifier in camera.amplifiers {
    findings.push(examine(mask, index, amplifier, defects))
  }

  findings
}

// Like `read_back`, but fails unless the file is fit for the guider.
pub fn verify(camera: Camera, defects: Defects, file: [u8]) -> List<Finding> {
  claim if succeeds {
    result.map(finding => finding.amplifier) == camera.amplifiers
  }

  claim if succeeds {
    every finding in result {
      finding.tally.is_safe()
        and every slot in finding.slots { finding.amplifier.area.contains(slot.on_sensor) }
    }
  }

  findings = read_back(camera, defects, file)
  if findings.any(finding => finding.tally.missed != 0) { fail Fault.misses_bad_pixel }
  if findings.any(finding => finding.tally.protected_lost != 0) { fail Fault.masks_protected_pixel }
  findings
}

pub fn total(findings: [Finding]) -> Tally {
  claim result.sacrificed == findings.sum(finding => finding.tally.sacrificed)

  var sum = Tally {}
  for finding in findings { sum.add(finding.tally) }
  sum
}
