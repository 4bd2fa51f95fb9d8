test "a worse result never replaces a better one, or another shift's" {
  var records = Records {}
  records.enter(2, Best { stars: 2, points: 700 })
  records.enter(1, Best { stars: 3, points: 900 })
  records.enter(2, Best { stars: 1, points: 750 })
  records.enter(2, Best { stars: 0, points: 0 })
  expect records.best_in(2) == Best { stars: 2, points: 750 }
  expect records.best_in(1)?.points == 900 and records.best_in(3) is none
}

// People's browsers hold text like this, so it has to go on being read and written as it is.
test "a best is saved beside its shift's number" {
  text = `{"bests":[{"shift":4,"stars":1,"points":700}]}`
  var records = Records {}
  records.enter(4, Best { stars: 1, points: 700 })
  expect json.encode(records) == text and json.try_decode<Records>(text) == records
}
