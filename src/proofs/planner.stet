// Two of the rules in NOTES.md, which each compare two plans and so can't be claims of `make_plan`.
//
// Nothing calls these functions, and nothing needs to: `stet prove` proves that each one's result
// is true for every input that gets both plans. That result is a ProofOnly because it speaks of
// every pixel, which only a proof can do.
part of planner

// A margin changes no box's state, and never uncovers a pixel that's masked without it.
pub fn is_margin_harmless(camera: Camera, defects: Defects, margin: Margin) -> ProofOnly<Bool> {
  claim if succeeds { result }

  (plain, wide) = (make_plan(camera, defects, 0), make_plan(camera, defects, margin))
  proof writer.margin_uncovers_nothing(
    plain.written.file,
    wide.written.file,
    camera,
    decide(camera, defects).1,
    margin,
  )

  spec uncovers_nothing = every x: Int, y: Int {
    if masks(camera, plain.written.file, x, y) { masks(camera, wide.written.file, x, y) }
  }

  proof_only(wide.verdicts == plain.verdicts and uncovers_nothing)
}

// Without a margin, an amplifier never sacrifices more than it would from the `bad` lines alone, if
// that file would spare all of its protected areas and its kept and blind boxes.
pub fn is_sparing_free(camera: Camera, defects: Defects, index: Size) -> ProofOnly<Bool> {
  require index < camera.amplifiers.size
  claim if succeeds { result }

  (alone, plan) = (make_plan(camera, Defects { bad: defects.bad }), make_plan(camera, defects))

  // Deciding only adds protected areas, and adds none if there are no boxes.
  prove decide(camera, defects).1.bad == defects.bad
    and decide(camera, Defects { bad: defects.bad }).1 == Defects { bad: defects.bad }
  proof writer.sparing_is_free(
    alone.written.file,
    plan.written.file,
    camera,
    decide(camera, defects).1,
    index,
  )

  amplifier = camera.amplifiers[index]
  spec was_spared = every x: Int, y: Int {
    if table_masks(alone.written.file, index, amplifier, x, y)
        and boxes.is_to_be_spared(plan.verdicts, defects, x, y) {
      covers(defects.bad, x, y)
    }
  }

  proof_only(
    if was_spared {
      writer.count_lost(plan.written.file, index, amplifier, defects.bad)
        <= writer.count_lost(alone.written.file, index, amplifier, defects.bad)
    }
  )
}
