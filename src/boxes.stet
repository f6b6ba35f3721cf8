// Decides which guide boxes are kept, blind or dropped.
import ./areas
import ./camera { Camera }
import ./counting { count_on, count_pixels }
import ./cover
import ./defect_file { slots_per_amplifier }
import ./defects { Defects, GuideBox }
import ./file_format { masks }
import ./geometry { Rect, covers }
import ./writer { is_crowded, is_fit }

// The file spares a box unless it's dropped. A spared box is blind if it has too few good pixels to
// guide on, and otherwise it's kept.
pub table State | is_spared: Bool {
  kept          | true
  blind         | true
  dropped       | false
}

pub data Verdict { box: GuideBox, state: State }

// The file masks no good pixel in the box.
spec fn spares(file: [u8], box: GuideBox, camera: Camera, bad: [Rect]) -> Bool {
  every x: Int, y: Int {
    if masks(camera, file, x, y) and box.area.has(x, y) { covers(bad, x, y) }
  }
}

// More than half of the box's pixels, as listed, are good pixels on amplifiers.
pub spec fn is_mostly_good(box: GuideBox, camera: Camera, bad: [Rect]) -> Bool {
  2 * count_on(camera.amplifiers, box.area, (x, y) => not covers(bad, x, y))
    > count_pixels(box.area, (_, _) => true)
}

// The file keeps the rules of SPEC.md, and spares each of these boxes that's kept or blind.
pub spec fn honors(file: [u8], verdicts: [Verdict], camera: Camera, defects: Defects) -> Bool {
  is_fit(file, camera, defects) and every verdict in verdicts {
    if verdict.state.is_spared { spares(file, verdict.box, camera, defects.bad) }
  }
}

// No file could spare a dropped box along with the protected areas and the boxes spared before it.
pub spec fn are_drops_forced(verdicts: [Verdict], camera: Camera, defects: Defects) -> Bool {
  every index, verdict in verdicts {
    verdict.state.is_spared or every file: List<u8> {
      not (honors(file, verdicts[..index], camera, defects)
        and spares(file, verdict.box, camera, defects.bad))
    }
  }
}

// A box that isn't dropped is shown as kept just if it's mostly good, and otherwise as blind.
pub spec fn are_blind_ones_marked(verdicts: [Verdict], camera: Camera, defects: Defects) -> Bool {
  every verdict in verdicts {
    verdict.state is :dropped
      or (verdict.state is :kept) == is_mostly_good(verdict.box, camera, defects.bad)
  }
}

// Each of the listed boxes is here once, by rank and then by the bytes of its name.
pub spec fn are_ranked(boxes: [GuideBox], listed: [GuideBox]) -> Bool {
  is_permutation(boxes, listed) and every index in 1..boxes.size {
    (earlier, later) = (boxes[index - 1], boxes[index])
    earlier.rank < later.rank
      or (earlier.rank == later.rank and earlier.name.bytes <= later.name.bytes)
  }
}

// The verdicts line up with any other list that's made from `ranked`.
pub spec fn are_in_order(verdicts: [Verdict], defects: Defects) -> Bool {
  verdicts.map(verdict => verdict.box) == ranked(defects.boxes)
}

pub fn ranked(boxes: [GuideBox]) -> List<GuideBox> {
  claim are_ranked(result, boxes)

  boxes.sorted_by(box => (box.rank, box.name[..]))
}

// The pixel is in a protected area, or in a box that's kept or blind.
pub spec fn is_to_be_spared(verdicts: [Verdict], defects: Defects, x: Int, y: Int) -> Bool {
  covers(defects.protected, x, y)
    or any verdict in verdicts { verdict.state.is_spared and verdict.box.area.has(x, y) }
}

// Returns each box's verdict, and the defects with the spared boxes among the protected areas.
pub fn decide(camera: Camera, defects: Defects) -> (List<Verdict>, Defects) {
  claim if camera.has_no_overlap() { are_drops_forced(result.0, camera, defects) }
  claim are_blind_ones_marked(result.0, camera, defects)
  claim if defects.boxes.is_empty() { result.1 == defects }

  var verdicts = List<Verdict>(), with_spared = copy defects
  boxes = ranked(defects.boxes)
  for index, box in boxes {
    invariant verdicts.map(verdict => verdict.box) == boxes[..index]
    invariant every x: Int, y: Int {
      covers(with_spared.protected, x, y) == is_to_be_spared(verdicts, defects, x, y)
    }

    // A later box never undoes the reason for an earlier drop.
    invariant if camera.has_no_overlap() { are_drops_forced(verdicts, camera, defects) }

    // No box that's spared is what makes an amplifier run out of slots.
    invariant if is_crowded(camera, with_spared) { is_crowded(camera, defects) }

    prove every file: List<u8> {
      if honors(file, verdicts, camera, defects) { is_fit(file, camera, with_spared) }
    }

    state: State = if not protect_if_possible(edit with_spared, box, camera) {
      :dropped
    } else if is_blind(box, camera, defects.bad) {
      :blind
    } else {
      :kept
    }

    verdicts.push(Verdict { box, state })
  }

  (verdicts, with_spared)
}

fn is_blind(box: GuideBox, camera: Camera, bad: [Rect]) -> Bool {
  claim result == not is_mostly_good(box, camera, bad)

  off_sensor = box.area.without(camera.amplifiers.map(amplifier => amplifier.area))
  useless = off_sensor + box.area.clip(bad)
  proof counting.count_of_all(box.area)
  proof counting.count_of_two(
    box.area,
    (_, _) => true,
    (x, y) => covers(useless, x, y),
    (x, y) => counting.is_on(camera.amplifiers, x, y) and not covers(bad, x, y),
  )
  (useless_count, whole_count) = (areas.count_covered(box.area, useless), box.area.pixel_count())

  // Each of the box's pixels is either useless, or a good one on an amplifier.
  prove useless_count + count_on(camera.amplifiers, box.area, (x, y) => not covers(bad, x, y))
    == whole_count
  useless_count >= (whole_count + 1) / 2
}

// Each amplifier has its own slots, so only those that the box touches have a say.
fn protect_if_possible(edit defects: Defects, box: GuideBox, camera: Camera) -> Bool {
  claim defects.bad == old defects.bad
  claim defects.protected
    == if result { old defects.protected + [box.area] } else { old defects.protected }
  claim if is_crowded(camera, defects) { is_crowded(camera, old defects) }
  claim if not result and camera.has_no_overlap() {
    every file: List<u8> {
      not (is_fit(file, camera, old defects) and spares(file, box, camera, defects.bad))
    }
  }

  defects.protected.push(box.area)
  proof writer.no_file_fits_if_crowded(camera, defects)

  fits = camera.amplifiers.all(amplifier => {
    not amplifier.area.overlaps(box.area)
      or cover.can_fit(amplifier.area, defects, slots_per_amplifier)
  })

  if not fits { _ = defects.protected.pop() }
  fits
}
