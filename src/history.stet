// Things that change from one day to another: menu prices, purchases, yields and recipes.
import time { Date }

pub data Dated<T> { since: Date, value: T }

// Returns the latest entry from `night` or before. The history may be in any order.
pub fn in_force<T: Copy + Equal>(history: [Dated<T>], night: Date) -> Dated<T>? {
  claim (result is none) == history.all(entry => entry.since > night)
  claim if result is some(found) {
    history.has(found)
      and found.since <= night
      and history.all(entry => entry.since <= found.since or entry.since > night)
  }

  history.filter(entry => entry.since <= night).max_by(entry => entry.since)
}

// Entries from after `night` make no difference to that night, whatever and wherever they are.
// Nothing calls this, since it's a rule in its own right. `costing.later_records_change_no_plate`
// only covers a plate's cost, and this also covers menu prices, and the day that an entry is from.
pub proof fn hindsight_is_ignored<T: Copy + Equal>(a: [Dated<T>], b: [Dated<T>], night: Date) {
  require a.filter(entry => entry.since <= night) == b.filter(entry => entry.since <= night)

  claim in_force(a, night) == in_force(b, night)
}
