import ./camera { Corner }
import ./legacy { Legacy }
import ./samples { Corners, one_amplifier, quadrants, rect }

test "one defect gives the same bytes as the old writer" (corners: [Corner; 4], defect: Corners) {
  camera = quadrants(corners)
  bad = [defect.rect()]
  expect encode(camera, camera.amplifiers.map(amplifier => amplifier.area.clip(bad)))
    == Legacy.write(camera, bad)
}

test "a full table on the largest amplifier gives the same bytes as the old writer" {
  camera = one_amplifier(rect(0, 65_535, 0, 65_535), each(Corner.all))
  bad = List.filled_by(8, i => rect(i * 9000, i * 9001, i * 300, 65_535))
  expect encode(camera, [bad]) == Legacy.write(camera, bad)
}
