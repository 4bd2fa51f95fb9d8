test "a worse result never replaces a better one, or another shift's" {
  var records = Records {}
  records.enter(Best { shift: 2, stars: 2, points: 700 })
  records.enter(Best { shift: 1, stars: 3, points: 900 })
  records.enter(Best { shift: 2, stars: 1, points: 750 })
  records.enter(Best { shift: 2, stars: 0, points: 0 })
  expect records.best_in(2) == Best { shift: 2, stars: 2, points: 750 }
  expect records.best_in(1)?.points == 900 and records.best_in(3) is none
}
