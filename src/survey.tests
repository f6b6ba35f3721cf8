import ./samples { Corners, pixel, rect }

test "only the bad pixels in the parts are bounded and split" {
  var survey = Survey.new([pixel(0, 0), pixel(0, 2), rect(0, 3, 5, 5), pixel(0, 9)])
  parts = [rect(0, 1, 0, 3), rect(0, 1, 8, 11)]
  expect survey.bounds_in(parts) == rect(0, 0, 0, 9)
  expect survey.split_in(parts) == Split { low: rect(0, 0, 0, 2), high: pixel(0, 9), saving: 6 }
  expect survey.bounds_in([pixel(7, 7)]) is none and survey.split_in([rect(0, 9, 5, 5)]) is none
}

test "an answer doesn't depend on what was asked before" (
  listed: List<Corners>,
  asked: List<List<Corners>>,
) {
  bad = listed.map(corners => corners.rect())
  var used = Survey.new(bad)
  for question in asked + asked {
    parts = question.map(corners => corners.rect())
    var fresh = Survey.new(bad)
    expect used.bounds_in(parts) == fresh.bounds_in(parts)
    expect used.split_in(parts) == fresh.split_in(parts)
  }
}
