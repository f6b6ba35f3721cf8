// Decides which guide boxes to keep, and has the writer spare them.
import ./camera { Camera }
import ./cover
import ./defect_file { slots_per_amplifier }
import ./defects { Defects, GuideBox }
import ./writer

pub data Verdict { box: GuideBox, is_kept: Bool }

// A file, and what became of each box, with the most wanted first.
pub data Plan { file: List<u8>, verdicts: List<Verdict> }

pub fn ranked(boxes: [GuideBox]) -> List<GuideBox> {
  boxes.sorted_by(box => (box.rank, box.name[..]))
}

// Makes the file that the writer would if the kept boxes were protected areas.
pub fn make_plan(camera: Camera, defects: Defects) -> Plan {
  var verdicts = List<Verdict>(), with_kept = copy defects
  for box in ranked(defects.boxes) {
    is_kept = protect_if_possible(edit with_kept, box, camera)
    verdicts.push(Verdict { box, is_kept })
  }

  Plan { file: writer.make_file(camera, with_kept), verdicts }
}

// Each amplifier has its own slots, so only those that the box touches have a say.
fn protect_if_possible(edit defects: Defects, box: GuideBox, camera: Camera) -> Bool {
  defects.protected.push(box.area)
  fits = camera.amplifiers.all(amplifier => {
    not amplifier.area.overlaps(box.area)
      or cover.can_fit(amplifier.area, defects, slots_per_amplifier)
  })

  if not fits { _ = defects.protected.pop() }
  fits
}
