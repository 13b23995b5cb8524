// What makes a touch a tap, on the big button and on the tree alike.

// In pixels.
const wobble = 15.0

// A finger that has gone further from where it landed isn't tapping.
pub fn is_only_a_wobble(across: F64, down: F64) -> Bool { across.hypot(down) <= wobble }

expect is_only_a_wobble(9.0, -12.0) and not is_only_a_wobble(9.0, -12.1)
