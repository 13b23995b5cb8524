import ./fixtures { small_family }
import ./genealogy { found_kingdom }
import ./law { Law }

test "children stand in the row below their parents, on their parents' side" {
  places = arrange(small_family())
  expect places.map(place => place.y) == [48, 142, 142, 236, 236, 236, 236, 330, 330]
  expect places[..3].map(place => place.x) == [500, 355, 645]

  // Bruno's Dora and Felix come before Clara's Edgar and Greta.
  expect [3, 4, 5, 6].sorted_by(id => places[id].x) == [3, 5, 4, 6]
}

test "everyone is inside the picture, and nobody overlaps" {
  kingdom =
    found_kingdom("Testonia", Law { reach: 4, preference: :nearest }, 5, each(0..60)) else return
  places = arrange(kingdom.family)
  for i, place in places {
    expect 45 <= place.x <= 955 and 40 <= place.y <= 525
    expect places[..i].all(other => other.y != place.y or (other.x - place.x).abs() >= 70)
  }
}
