// Where everyone stands in the drawing. Places are kept for the unborn, so nobody ever moves.
import ./family { Family, Id }
import ./genealogy { generations, most_in_a_generation }

pub const width = 1000
pub const height = 570
const margin = 45
const top = 48
const row_height = 94
const widest_gap = 290
const portrait_radius = 26
const number_reach = 36

pub data Point { x: Int, y: Int }

// Each generation has a row, in which children stand as near to their parents as there's room for.
pub fn arrange(family: Family) -> List<Point> {
  var places = List.filled(family.people.size, Point { x: width / 2, y: top })
  for generation in 1..generations {
    wishes = family.ids()
      .filter(id => family.generation(id) == generation)
      .map(id => (below_parents(family, places, id), id))
      .sorted()
    for i, x in spread(wishes.map(wish => wish.0)) {
      places[wishes[i].1] = Point { x, y: top + generation * row_height }
    }
  }

  places
}

fn below_parents(family: Family, places: [Point], child: Id) -> Int {
  parents = family.people[child].parents.ids()
  parents.sum(parent => places[parent].x) / parents.size
}

// Moves sorted positions apart. It pushes them all one way, then all the other, and takes the mean.
fn spread(wishes: [Int]) -> List<Int> {
  // A row that isn't full has a gap to spare, which lets it shift toward the parents.
  gaps = min(wishes.size, most_in_a_generation - 1)
  gap = min(widest_gap, (width - 2 * margin) / max(gaps, 1))
  rightward = push_right(wishes, gap)
  leftward = mirror(push_right(mirror(wishes), gap))
  List.filled_by(wishes.size, i => (rightward[i] + leftward[i]) / 2)
}

fn push_right(wishes: [Int], gap: Int) -> List<Int> {
  var positions = List<Int>(), least = margin
  for i, wish in wishes {
    most = width - margin - gap * (wishes.size - 1 - i)
    position = min(max(wish, least), most)
    positions.push(position)
    least = position + gap
  }

  positions
}

fn mirror(positions: [Int]) -> List<Int> { positions.reversed().map(x => width - x) }

// How far across and down a frame a place is, from 0 to 1, when the drawing is fitted in its
// middle.
pub fn share_of_frame(place: Point, frame_width: F64, frame_height: F64) -> (F64, F64) {
  scale = min(frame_width / F64(width), frame_height / F64(height))
  (
    0.5 + F64(place.x - width / 2) * scale / frame_width,
    0.5 + F64(place.y - height / 2) * scale / frame_height,
  )
}

expect share_of_frame(Point { x: 0, y: 0 }, 2000.0, 570.0) == (0.25, 0.0)
expect share_of_frame(Point { x: 1000, y: 570 }, 500.0, 570.0) == (1.0, 0.75)

// The path from under a parent's name to the top of a child's portrait.
pub fn descent_path(parent: Point, child: Point) -> Text {
  (start, end) = (parent.y + 41, child.y - 20)
  "M {parent.x} {start} C {parent.x} {start + 16} {child.x} {end - 20} {child.x} {end}"
}

// A bow from the edge of one portrait to the edge of another.
pub fn arch_path(from: Point, to: Point) -> Text {
  bow(from, bend_between(from, to), to, portrait_radius)
}

// An arrow is drawn under names and numbers, so its head keeps clear of the heir's. It comes up
// beside the name, and stops short of the number at the top left.
pub fn arrow_path(from: Point, to: Point) -> Text {
  var bend = bend_between(from, to)
  if from.y > to.y {
    bend.x = if bend.x < to.x { min(bend.x, to.x - 60) } else { max(bend.x, to.x + 60) }
    bend.y = min(bend.y, to.y + (bend.x - to.x).abs() * 2 / 3)
  }

  (left, up) = (to.x - bend.x, to.y - bend.y)
  meets_number = left < 3 * up and up < 2 * left
  bow(from, bend, to, if meets_number { number_reach } else { portrait_radius })
}

fn bend_between(from: Point, to: Point) -> Point {
  rise = if from.y == to.y { 44 + (to.x - from.x).abs() / 8 } else { 0 }
  sway = (to.y - from.y) / 2
  Point { x: ((from.x + to.x) / 2 - sway).clamp(0, width), y: (from.y + to.y) / 2 - rise }
}

fn bow(from: Point, bend: Point, to: Point, last_gap: Int) -> Text {
  (start, end) = (step_toward(from, bend, portrait_radius), step_toward(to, bend, last_gap))
  "M {start.x} {start.y} Q {bend.x} {bend.y} {end.x} {end.y}"
}

fn step_toward(center: Point, target: Point, length: Int) -> Point {
  (dx, dy) = (target.x - center.x, target.y - center.y)
  distance = F64(dx * dx + dy * dy).sqrt().to_int_clamped(1, 2 * width)
  Point { x: center.x + dx * length / distance, y: center.y + dy * length / distance }
}
