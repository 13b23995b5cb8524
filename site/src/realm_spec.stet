// The terms that realm.stet's claims are written in. None of this runs. The spec functions state
// rules again, so that the claims don't rest on the code that they check.
import ./calendar { Day }
import ./family { Id }
import ./realm { Realm }
import ./succession { Reign }

pub spec fn is_in_play(realm: Realm) -> Bool {
  realm.monarch is some(id)
    and id != realm.kingdom.beekeeper
    and realm.day < realm.kingdom.family.people[realm.kingdom.beekeeper].dies
}

pub spec fn unused_seals(realm: Realm) -> Int {
  realm.kingdom.seals - realm.past.count(reign => reign.exit == :abdicated)
}

// Who had the crown after so many reigns had ended.
pub spec fn ruler(realm: Realm, ended: Int) -> Id? {
  if 0 <= ended < realm.past.size { realm.past[ended].monarch } else { realm.monarch }
}

// Nothing is ever struck from the record, so whoever has abdicated is barred for good.
pub spec fn continues(now: [Reign], before: [Reign]) -> Bool {
  now.size >= before.size and every i, reign in before { now[i] == reign }
}

// A day's dawn comes after any death on it, and before any press.
pub spec fn ends_by_dawn(reign: Reign, day: Day) -> Bool {
  if reign.exit == :died { reign.ended <= day } else { reign.ended < day }
}

// The game after the button has really been pressed so many times today.
pub fn after_presses(realm: Realm, presses: Int) -> Realm {
  decreases max(presses, 0)
  claim identical(result.kingdom, realm.kingdom)

  if presses <= 0 { return copy realm }
  var pressed = after_presses(realm, presses - 1)
  pressed.abdicate()
  pressed
}
