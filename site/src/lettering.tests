test "two leads' names stay apart and in the picture, wherever they stand in a row" {
  size = each(13.5, 20.0, 30.0, 45.0, 60.0)
  for left in 45..=885 by 35 {
    for right in left + 70..=955 by 35 {
      leads = [
        Label("Rosamund", Point { x: left, y: 330 }),
        Label("Odo", Point { x: right, y: 330 }),
      ]
      (first, second) = (Berth(leads[0], leads).span(size), Berth(leads[1], leads).span(size))
      expect 0.0 <= first.0 and first.1 <= second.0 + 0.001 and second.1 <= 1000.001
    }
  }
}

test "only a name that's beside a lead's, and long enough to touch it, is crowded" {
  leads = [Label("Rosamund", Point { x: 500, y: 330 })]
  expect Label("Humphrey", Point { x: 570, y: 330 }).is_crowded(leads)
  expect not Label("Ida", Point { x: 570, y: 330 }).is_crowded(leads)
  expect not Label("Humphrey", Point { x: 640, y: 330 }).is_crowded(leads)
  expect not Label("Humphrey", Point { x: 500, y: 424 }).is_crowded(leads)
}
