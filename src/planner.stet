// Plans a whole run: decides the boxes, and has the writer make a file that spares them.
// The rules that compare two plans are claimed in proofs/planner.stet.
part proofs/planner

import ./boxes { Verdict, decide }
import ./camera { Camera }
import ./defects { Defects }
import ./file_format { masks, table_masks }
import ./geometry { covers }
import ./margins { Margin }
import ./writer { Written, is_fit }

// What was written, and what became of each box, with the most wanted first.
pub data Plan { written: Written, verdicts: List<Verdict> }

pub spec fn Plan.is_right(self, camera: Camera, defects: Defects) -> Bool {
  boxes.are_ranked(@verdicts.map(verdict => verdict.box), defects.boxes)
    and boxes.honors(@written.file, @verdicts, camera, defects)
    and boxes.are_blind_ones_marked(@verdicts, camera, defects)
    and if camera.has_no_overlap() { boxes.are_drops_forced(@verdicts, camera, defects) }
}

// Makes the file that the writer would if the spared boxes were protected areas. The margin has no
// say in which those are.
pub fn make_plan(camera: Camera, defects: Defects, margin: Margin = 0) -> Plan {
  claim never panics except ["deep recursion"]
  claim if succeeds {
    result.is_right(camera, defects) and boxes.are_in_order(result.verdicts, defects)
  }

  claim if succeeds {
    writer.masks_chosen(result.written.file, camera, decide(camera, defects).1, margin)
      and result.written.shortfalls
        == writer.shortfalls_on(camera.amplifiers, decide(camera, defects).1, margin)
  }

  // Boxes are never the reason for a refusal.
  claim if fails and camera.has_no_overlap() {
    every file: List<u8> { not is_fit(file, camera, defects) }
  }

  (verdicts, with_spared) = decide(camera, defects)
  proof writer.no_file_fits_if_crowded(camera, defects)
  Plan { written: writer.make_file(camera, with_spared, margin), verdicts }
}
