import ./defect_file
import ./samples { one_amplifier, pixel, rect }

const guider = one_amplifier(rect(10, 19, 0, 9), :upper_right)
const listed = Defects { bad: [pixel(11, 1), pixel(13, 3)], protected: [rect(13, 15, 3, 5)] }

fn file_of(rects: [Rect]) -> List<u8> { defect_file.encode(guider, [rects]) }

test "a good pixel under two rectangles is sacrificed once" {
  file = file_of([rect(10, 12, 1, 1), rect(12, 12, 0, 2), pixel(13, 3)])
  findings = verify(guider, listed, file).findings
  expect findings[0].tally == Tally { sacrificed: 4 }
  expect findings[0].slots.map(slot => slot.sacrificed) == [2, 3, 0]
  expect findings[0].slots[0]
    == Slot { own: rect(7, 9, 8, 8), on_sensor: rect(10, 12, 1, 1), sacrificed: 2 }
}

test "a file that leaves a bad pixel showing is refused" {
  expect verify(guider, listed, file_of([pixel(11, 1)])) fails :misses_bad_pixel
}

test "a file that masks one protected good pixel is refused" {
  expect verify(guider, listed, file_of([rect(11, 14, 1, 3)])) fails :masks_protected_pixel
}

test "a rectangle that's one pixel too wide or too tall is refused" {
  var file = file_of([pixel(11, 1), pixel(13, 3)])
  file[each(9, 13)] = 10  // These are the low bytes of the first slot's x1 and y1.
  expect verify(guider, listed, file) fails :crosses_boundary
}

test "a file that the old reader won't load is refused" {
  expect verify(guider, listed, "junk") fails :unreadable("not a BPR file")
}

test "every row is counted once, however many calls it takes" {
  height = each(63, 64, 65, 128, 129)
  area = rect(0, 1, 5, 4 + height)
  camera = one_amplifier(area)
  reading =
    verify(camera, Defects { bad: [pixel(1, area.top)] }, defect_file.encode(camera, [[area]]))
  expect total(reading.findings).sacrificed == 2 * height - 1
}

test "a file that masks a good pixel in a box is refused unless the box is dropped" {
  box = GuideBox { name: "vega", rank: 1, area: rect(0, 11, 0, 2) }
  defects = Defects { ..listed, boxes: [box] }
  file = file_of([rect(11, 13, 1, 3)])
  expect verify(guider, defects, file, [
    Verdict { box, state: each(:kept, :blind) },
  ]) fails :masks_spared_box
  expect verify(guider, defects, file, [Verdict { box, state: :dropped }]).box_counts
    == [BoxCount { box, bad: 1, sacrificed: 1 }]
}
