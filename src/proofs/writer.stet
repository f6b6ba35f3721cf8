// Why no file can keep the rules if one amplifier has no rectangles that do, why a margin only
// adds to a file's mask, and why protecting what was spared costs nothing.
part of writer

spec fn rect_for(amplifier: Amplifier, edges: Edges) -> Rect {
  if 0 <= edges.x0 <= edges.x1 <= 65_535 and 0 <= edges.y0 <= edges.y1 <= 65_535 {
    amplifier.to_sensor(Rect { left: edges.x0, right: edges.x1, bottom: edges.y0, top: edges.y1 })
      else amplifier.area
  } else {
    amplifier.area
  }
}

// A slot that stays on its amplifier masks a rectangle of the sensor.
proof fn slot_is_a_rect(edges: Edges, amplifier: Amplifier) {
  require 0 <= edges.x0 <= edges.x1 <= 65_535 and 0 <= edges.y0 <= edges.y1 <= 65_535
  require every x: Int, y: Int {
    if edges.masks(amplifier, x, y) { amplifier.area.has(x, y) }
  }

  claim every x: Int, y: Int {
    edges.masks(amplifier, x, y) == rect_for(amplifier, edges).has(x, y)
  }

  area = amplifier.area
  far_x = if amplifier.corner.is_right { area.right - edges.x1 } else { area.left + edges.x1 }
  far_y = if amplifier.corner.is_upper { area.top - edges.y1 } else { area.bottom + edges.y1 }
  prove edges.masks(amplifier, far_x, far_y)
}

// The slots that a fit file has for an amplifier are rectangles that keep its rules.
proof fn fit_file_has_a_cover(file: [u8], camera: Camera, defects: Defects, index: Size) {
  require index < camera.amplifiers.size, camera.has_no_overlap(), is_fit(file, camera, defects)
  claim not cover.is_hopeless(camera.amplifiers[index].area, defects, slots_per_amplifier)

  amplifier = camera.amplifiers[index]
  start = table_start(index)
  rects = range_list(0, used_slots(file, start))
    .map(slot => rect_for(amplifier, slot_edges(file, start, slot)))
  prove every slot, rect in rects {
    every x: Int, y: Int {
      slot_edges(file, start, slot).masks(amplifier, x, y) == rect.has(x, y)
    }
  } by {
    slot_is_a_rect(slot_edges(file, start, slot), amplifier)
  }

  prove every x: Int, y: Int {
    covers(rects, x, y) == table_masks(file, index, amplifier, x, y)
  }

  prove cover.keeps_rules(rects, amplifier.area, defects, slots_per_amplifier)
}

pub proof fn no_file_fits_if_crowded(camera: Camera, defects: Defects) {
  claim if is_crowded(camera, defects) and camera.has_no_overlap() {
    every file: List<u8> { not is_fit(file, camera, defects) }
  }

  prove every file: List<u8>, index: Size {
    if index < camera.amplifiers.size
        and is_fit(file, camera, defects)
        and camera.has_no_overlap() {
      not cover.is_hopeless(camera.amplifiers[index].area, defects, slots_per_amplifier)
    }
  } by {
    fit_file_has_a_cover(file, camera, defects, index)
  }
}

pub proof fn sparing_is_free(
  alone: [u8],
  file: [u8],
  camera: Camera,
  defects: Defects,
  index: Size,
) {
  require index < camera.amplifiers.size
  require masks_chosen(alone, camera, Defects { bad: defects.bad }, 0),
    masks_chosen(file, camera, defects, 0)
  claim if every x: Int, y: Int {
    if table_masks(alone, index, camera.amplifiers[index], x, y)
        and covers(defects.protected, x, y) {
      covers(defects.bad, x, y)
    }
  } {
    count_lost(file, index, camera.amplifiers[index], defects.bad)
      <= count_lost(alone, index, camera.amplifiers[index], defects.bad)
  }

  amplifier = camera.amplifiers[index]
  cover.sparing_is_free(amplifier.area, defects, slots_per_amplifier)
  if cover.choose(amplifier.area, Defects { bad: defects.bad }, slots_per_amplifier, 0)
        is some(plain)
      and cover.choose(amplifier.area, defects, slots_per_amplifier, 0) is some(chosen) {
    same_loss(alone, index, amplifier, rects_of(plain), defects)
    same_loss(file, index, amplifier, rects_of(chosen), defects)
  }
}

proof fn same_loss(file: [u8], index: Int, amplifier: Amplifier, rects: [Rect], defects: Defects) {
  require every x: Int, y: Int {
    table_masks(file, index, amplifier, x, y) == covers(rects, x, y)
  }

  claim count_lost(file, index, amplifier, defects.bad)
    == counting.count_sacrificed(amplifier.area, rects, defects)

  counting.same_count(
    amplifier.area,
    (x, y) => table_masks(file, index, amplifier, x, y) and not covers(defects.bad, x, y),
    (x, y) => covers(rects, x, y) and not covers(defects.bad, x, y),
  )
}

pub proof fn margin_uncovers_nothing(
  plain: [u8],
  wide: [u8],
  camera: Camera,
  defects: Defects,
  margin: Margin,
) {
  require masks_chosen(plain, camera, defects, 0), masks_chosen(wide, camera, defects, margin)
  claim every x: Int, y: Int {
    if masks(camera, plain, x, y) { masks(camera, wide, x, y) }
  }

  prove every index, amplifier in camera.amplifiers {
    every x: Int, y: Int {
      if table_masks(plain, index, amplifier, x, y) { table_masks(wide, index, amplifier, x, y) }
    }
  } by {
    cover.margin_uncovers_nothing(amplifier.area, defects, slots_per_amplifier, margin)
  }
}
