import ./samples { pixel, rect }

test "each kind of pixel is counted once, however often it's listed" {
  window = Window {
    area: rect(5, 8, 2, 3),
    rows: [[true, true, true, true], [false, false, true, false]],
  }

  defects = Defects {
    bad: [rect(5, 5, 0, 9), pixel(5, 2), pixel(0, 0)],
    protected: [rect(0, 6, 0, 9), pixel(6, 2)],
  }

  expect window.tally(defects) == Tally { missed: 1, sacrificed: 4, protected_lost: 1 }
}
