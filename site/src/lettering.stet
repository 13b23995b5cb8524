// Room for the names on the tree. When it's drawn small, tree.css enlarges those of the leads, who
// are the monarch and the beekeeper. So a name's width is in ems, and everything else in the tree's
// own units.
import ./layout { Point }

// These follow tree.css. The second is as large as a lead's name gets while any others are shown.
const usual_size = 13.5
const largest_shared_size = 20.0

pub data Label { x: F64, y: Int, ems: F64 }

pub fn Label.new(name: Str, place: Point) -> Label {
  Label { x: F64(place.x), y: place.y, ems: 0.3 + name.bytes.sum(letter_width) }
}

// A generous guess, for any of the page's fonts in bold.
table letter_width(letter: u8) -> F64 {
  'M' or 'W' or 'm' or 'w' => 1.0
  'I' or 'f' or 'i' or 'j' or 'l' or 'r' or 't' => 0.39
  'A'..='Z'                => 0.8
  else                     => 0.59
}

// A lead's name stays between `from` and `to` if it can. At the picture's edges, it leaves so many
// ems before and after it for the other lead's.
pub data Berth {
  label: Label,
  from: F64 = 0.0,
  to: F64 = F64(layout.width),
  ems_before: F64 = 0.0,
  ems_after: F64 = 0.0,
}

// Two leads in one row divide it half way between them.
pub fn Berth.new(label: Label, leads: [Label]) -> Berth {
  other = leads.first_where(lead => lead.y == label.y and lead.x != label.x)
    else return Berth { label }

  middle = (label.x + other.x) / 2.0
  if other.x < label.x {
    Berth { label, from: middle, ems_before: other.ems }
  } else {
    Berth { label, to: middle, ems_after: other.ems }
  }
}

// Where the name starts and ends. tree.css does the same sum, for the size that only it knows.
fn Berth.span(self, size: F64) -> (F64, F64) {
  width = @label.ems * size
  wish = max(@from, min(@label.x - width / 2.0, @to - width))
  start = max(@ems_before * size, min(wish, F64(layout.width) - @ems_after * size - width))
  (start, start + width)
}

// Whether this name is in the way of a lead's, once that's enlarged.
pub fn Label.is_crowded(self, leads: [Label]) -> Bool {
  half = @ems * usual_size / 2.0
  leads.any(lead => {
    (start, end) = Berth(lead, leads).span(largest_shared_size)
    lead.y == @y and start < @x + half and @x - half < end
  })
}
