// The replacement for the old C writer.
part proofs/writer

import ./camera { Amplifier, Camera }
import ./counting { count_pixels }
import ./cover
import ./defect_file { Table, slots_per_amplifier }
import ./defects { Defects }
import ./file_format { Edges, is_loadable, masks, slot_edges, table_masks, table_start, used_slots }
import ./geometry { Rect, covers }
import ./margins { Grown, Margin, rects_of }

// The amplifiers that have too few slots to mask their bad pixels and spare their protected ones.
pub data TooFewSlots { amplifiers: List<Text> }

// A rectangle whose margin was cut short, in sensor coordinates, and the name of its amplifier.
pub data Shortfall { amplifier: Text, rect: Rect }

// A file, and the shortfalls among its rectangles, in their order.
pub data Written { file: List<u8>, shortfalls: List<Shortfall> }

// The rules of SPEC.md, as the guider meets them in a file's bytes.
pub spec fn is_fit(file: [u8], camera: Camera, defects: Defects) -> Bool {
  is_loadable(camera, file)
    and masks_every_bad_pixel(file, camera, defects)
    and crosses_no_boundary(file, camera)
    and spares_protected_pixels(file, camera, defects)
}

spec fn masks_every_bad_pixel(file: [u8], camera: Camera, defects: Defects) -> Bool {
  every x: Int, y: Int {
    if covers(defects.bad, x, y) and camera.has(x, y) { masks(camera, file, x, y) }
  }
}

spec fn crosses_no_boundary(file: [u8], camera: Camera) -> Bool {
  every index, amplifier in camera.amplifiers {
    every x: Int, y: Int {
      if table_masks(file, index, amplifier, x, y) { amplifier.area.has(x, y) }
    }
  }
}

spec fn spares_protected_pixels(file: [u8], camera: Camera, defects: Defects) -> Bool {
  every x: Int, y: Int {
    if masks(camera, file, x, y) and covers(defects.protected, x, y) { covers(defects.bad, x, y) }
  }
}

pub spec fn is_crowded(camera: Camera, defects: Defects) -> Bool {
  any amplifier in camera.amplifiers {
    cover.is_hopeless(amplifier.area, defects, slots_per_amplifier)
  }
}

// Each of the file's tables masks just the rectangles that `cover.choose` gives its amplifier.
pub spec fn masks_chosen(file: [u8], camera: Camera, defects: Defects, margin: Margin) -> Bool {
  every index, amplifier in camera.amplifiers {
    cover.choose(amplifier.area, defects, slots_per_amplifier, margin) is some(chosen)
      and every x: Int, y: Int {
        table_masks(file, index, amplifier, x, y) == covers(rects_of(chosen), x, y)
      }
  }
}

// The rectangles that `cover.choose` says were cut short on these amplifiers, in their order.
pub spec fn shortfalls_on(
  amplifiers: [Amplifier],
  defects: Defects,
  margin: Margin,
) -> [Shortfall] {
  amplifiers.flat_map(amplifier => {
    (cover.choose(amplifier.area, defects, slots_per_amplifier, margin) else [])
      .filter(grown => grown.is_cut_short)
      .map(grown => Shortfall { amplifier: amplifier.name, rect: grown.rect })
  })
}

// The number of good pixels that the file masks on the amplifier at this position.
pub spec fn count_lost(file: [u8], index: Int, amplifier: Amplifier, bad: [Rect]) -> Int {
  count_pixels(
    amplifier.area,
    (x, y) => table_masks(file, index, amplifier, x, y) and not covers(bad, x, y),
  )
}

pub fn make_file(camera: Camera, defects: Defects, margin: Margin = 0) -> Written {
  claim never panics except ["deep recursion"]
  claim if succeeds { is_fit(result.file, camera, defects) }
  claim if succeeds { masks_chosen(result.file, camera, defects, margin) }
  claim if succeeds {
    result.shortfalls == shortfalls_on(camera.amplifiers, defects, margin)
  }

  claim if fails { is_crowded(camera, defects) }
  claim if fails and camera.has_no_overlap() {
    every file: List<u8> { not is_fit(file, camera, defects) }
  }

  var tables = List<Table>(), shortfalls = List<Shortfall>(), crowded = List<Text>()
  for index, amplifier in camera.amplifiers {
    invariant if crowded.is_empty() {
      tables.size == index and every done, rects in tables {
        cover.keeps_rules(rects, camera.amplifiers[done].area, defects, slots_per_amplifier)
          and cover.choose(camera.amplifiers[done].area, defects, slots_per_amplifier, margin)
            is some(chosen)
          and rects_of(chosen) == rects
      }
    }

    // The shortfalls so far are those of the amplifiers that are done.
    invariant shortfalls == shortfalls_on(camera.amplifiers[..index], defects, margin)

    // An amplifier is named only if no rectangles would do for it.
    invariant if not crowded.is_empty() { is_crowded(camera, defects) }

    match cover.choose(amplifier.area, defects, slots_per_amplifier, margin) {
      some(chosen) => {
        tables.push(rects_of(chosen))
        shortfalls += chosen
          .filter(grown => grown.is_cut_short)
          .map(grown => Shortfall { amplifier: amplifier.name, rect: grown.rect })
      }
      none => crowded.push(amplifier.name)
    }
  }

  proof no_file_fits_if_crowded(camera, defects)
  if not crowded.is_empty() { fail TooFewSlots { amplifiers: crowded } }
  Written { file: defect_file.encode(camera, tables), shortfalls }
}
