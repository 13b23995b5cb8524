import ./fixtures { small_family }
import ./genealogy { found_kingdom }
import ./law { Law }

test "children stand in the row below their parents, on their parents' side" {
  places = arrange(small_family())
  expect places.map(place => place.y) == [48, 142, 142, 236, 236, 236, 236, 330, 330]
  expect places[..3].map(place => place.x) == [500, 355, 645]

  // Bruno's Dora and Felix come before Clara's Edgar and Greta.
  expect [3, 4, 5, 6].sorted_by(id => places[id].x) == [3, 5, 4, 6]
}

test "everyone is inside the picture, and nobody overlaps" {
  kingdom =
    found_kingdom("Testonia", Law { reach: 4, preference: :nearest }, 5, each(0..60)) else return
  places = arrange(kingdom.family)
  for i, place in places {
    expect 45 <= place.x <= 955 and 40 <= place.y <= 525
    expect places[..i].all(other => other.y != place.y or (other.x - place.x).abs() >= 70)
  }
}

test "from any direction, an arrow's tip is near the heir, and not under the name or the number" {
  heir = Point { x: 500, y: 236 }
  for y in 48..=518 by 94 {
    for x in 45..=955 by 13 {
      if y == heir.y and (x - heir.x).abs() < 70 { continue }
      numbers = arrow_path(Point { x, y }, heir).words().list().filter_map(word => word.to_int())
      (dx, dy) = (numbers[4] - heir.x, numbers[5] - heir.y)
      expect dx * dx + dy * dy < 37 * 37 and dy <= 15
      expect (dx + 19).pow(2) + (dy + 16).pow(2) >= 9 * 9
    }
  }
}
