// What's proved about several presses or waits in a row, which no one function could claim. None of
// this runs.
import ./calendar { Day }
import ./realm { Realm }
import ./realm_spec { after_presses, continues, ends_by_dawn, is_in_play, ruler, unused_seals }
import ./succession { has_abdicated }

// Nobody is shown following someone who would have had to abdicate first. The real heir is one of
// those, or else is the one crowned, so the line after any presses is never the real line.
pub proof fn who_made_way_is_not_in_line(realm: Realm, presses: Int, earlier: Int) {
  require 0 <= earlier <= presses
  claim if after_presses(realm, presses) returns pressed
      and after_presses(realm, earlier) returns before
      and before.monarch is some(id)
      and pressed.court() is some(court)
      and court.line() returns line {
    not line.has(id)
  }

  a_monarch_reigns_or_has_abdicated(realm, presses, earlier)
}

proof fn a_monarch_reigns_or_has_abdicated(realm: Realm, presses: Int, earlier: Int) {
  require 0 <= earlier <= presses
  decreases presses
  claim if after_presses(realm, presses) returns pressed
      and after_presses(realm, earlier) returns before
      and before.monarch is some(id) {
    pressed.monarch == id or has_abdicated(pressed.past, id)
  }

  if earlier < presses {
    a_monarch_reigns_or_has_abdicated(realm, presses - 1, earlier)
  }
}

// If any number of presses would win today, the forecast says so.
pub proof fn no_opening_is_missed(realm: Realm, presses: Int) {
  require is_in_play(realm) and presses >= 0
  decreases presses
  claim if after_presses(realm, presses) returns pressed and realm.forecast() returns foreseen {
    if pressed.monarch == realm.kingdom.beekeeper { foreseen.has(realm.kingdom.beekeeper) }
  }

  // For the induction: the forecast doesn't stop while a press would still count.
  claim if after_presses(realm, presses) returns pressed and realm.forecast() returns foreseen {
    if is_in_play(pressed) and unused_seals(pressed) > 0 { presses <= foreseen.size }
  }

  if presses > 0 { no_opening_is_missed(realm, presses - 1) }
}

// Whatever is done after a day has begun, going back to its dawn gives that very game again.
pub proof fn going_back_is_exact(then: Realm, moves: [Move]) {
  require every reign in then.past { reign.exit == :died or reign.ended < then.day }
  claim if after_moves(then, moves) returns now and now.at_dawn(then.day) returns back {
    identical(back.kingdom, then.kingdom)
      and back.day == then.day
      and back.monarch == then.monarch
      and back.past == then.past
  }
}

pub type Move = press | wait_until(Day)

// For the claim above: the game after these moves have really been made.
fn after_moves(then: Realm, moves: [Move]) -> Realm {
  claim identical(result.kingdom, then.kingdom) and result.day >= then.day
  claim continues(result.past, then.past) and ruler(result, then.past.size) == then.monarch
  claim every i in then.past.size..result.past.size { not ends_by_dawn(result.past[i], then.day) }

  var now = copy then
  for move in moves {
    match move {
      :press => now.abdicate()
      :wait_until(day) => now.advance_to(day)
    }
  }

  now
}
