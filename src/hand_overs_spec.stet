// The spec functions and lemmas for the claims in hand_overs.stet. Nothing here runs.
import server/backend { Tx }
import ./comparison { Comparison }
import ./deal { Version }
import ./list_lemmas
import ./records { HandOver }
import ./state { ProspectKey, State }
import ./valid

// ## Who moves

pub spec fn is_running_with(
  db: State,
  id: Str,
  caller_id: Str,
  now: Moment,
  key: ProspectKey,
) -> Bool {
  key.0 == id and db.deals.row(key) is some(it) and it.caller_id == caller_id and now < it.ends_at
}

pub spec fn running_with(db: State, id: Str, caller_id: Str, now: Moment) -> [ProspectKey] {
  db.deals.entries().map(row => row.0).filter(key => is_running_with(db, id, caller_id, now, key))
}

// ## When a hand-over is accepted

// Someone would move, the lead knows how many, they'd go to another caller who can sign in and who
// would owe at most one result, and both callers would be left in balance.
pub spec fn may_hand_over(
  db: State,
  tx: Tx,
  id: Str,
  from_id: Str,
  to_id: Str,
  count: Int,
) -> Bool {
  moving = running_with(db, id, from_id, tx.now)
  db.campaigns.has(id)
    and 0 < moving.size
    and count == moving.size
    and to_id != from_id
    and tx.members.get(to_id) is some(member)
    and member.role < 1
    and not member.disabled
    and not member.invited
    and owe_at_most_one_between_them(db, id, from_id, to_id, tx.now)
    and every caller_id in [from_id, to_id] { would_balance(db, id, moving, to_id, caller_id) }
}

spec fn owe_at_most_one_between_them(
  db: State,
  id: Str,
  from_id: Str,
  to_id: Str,
  now: Moment,
) -> Bool {
  valid.owes_at_most_one(db, id, from_id, now)
    and valid.owes_at_most_one(db, id, to_id, now)
    and not (valid.owes_any(db, id, from_id, now) and valid.owes_any(db, id, to_id, now))
}

// Whether `caller_id` would be in balance, once those who are moving had gone to `to_id`.
spec fn would_balance(
  db: State,
  id: Str,
  moving: [ProspectKey],
  to_id: Str,
  caller_id: Str,
) -> Bool {
  a = total_after(db, id, moving, to_id, caller_id, :a)
  b = total_after(db, id, moving, to_id, caller_id, :b)
  -1 <= a - b <= 1
}

spec fn total_after(
  db: State,
  id: Str,
  moving: [ProspectKey],
  to_id: Str,
  caller_id: Str,
  version: Version,
) -> Int {
  db.deals.contents()
    .filter((key, it) => {
      key.0 == id
        and it.version == version
        and if moving.has(key) { to_id == caller_id } else { it.caller_id == caller_id }
    })
    .size()
}

// ## What it does

// Just that caller's running prospects in that campaign move, and only their caller changes.
pub spec fn only_callers_change(
  before: State,
  after: State,
  id: Str,
  from_id: Str,
  to_id: Str,
  now: Moment,
) -> Bool {
  every key: ProspectKey {
    was = before.deals.row(key)
    after.deals.row(key)
      == if is_running_with(before, id, from_id, now, key) { was?.with_caller(to_id) } else { was }
  }
}

// Each of them gains one line of history, and nobody else does.
pub spec fn each_gains_a_line(
  before: State,
  after: State,
  id: Str,
  from_id: Str,
  now: Moment,
) -> Bool {
  every key: ProspectKey {
    after.hand_overs.count_in(:under(key)) - before.hand_overs.count_in(:under(key))
      == if is_running_with(before, id, from_id, now, key) { 1 } else { 0 }
  }
}

// The campaign's comparison doesn't change, today or on any later day.
pub spec fn same_comparison(before: State, after: State, id: Str) -> Bool {
  every shown: Comparison {
    every moment: Moment {
      shown.is_true_of(after.deals_in(id), moment) == shown.is_true_of(before.deals_in(id), moment)
    }
  }
}

// Each of these prospects has the new caller and one more line, and no other row has changed.
pub spec fn has_moved(
  before: State,
  after: State,
  keys: [ProspectKey],
  id: Str,
  handed: HandOver,
) -> Bool {
  every key: ProspectKey {
    was = before.deals.row(key)
    after.deals.row(key) == if keys.has(key) { was?.with_caller(handed.to_id) } else { was }
  }
    and every key: (Text, Text, Text) {
      if keys.has((key.0, key.1)) and key.2 == id {
        before.hand_overs.row(key) is none and after.hand_overs.row(key) == handed
      } else {
        after.hand_overs.row(key) == before.hand_overs.row(key)
      }
    }
    and every key: ProspectKey {
      after.hand_overs.count_in(:under(key))
        == before.hand_overs.count_in(:under(key)) + (if keys.has(key) { 1 } else { 0 })
    }
}

// ## Lemmas

// Two lists that have the same keys, both in order, are the same list.
pub proof fn is_all_who_are_running(
  db: State,
  id: Str,
  caller_id: Str,
  now: Moment,
  found: [ProspectKey],
) {
  require found.strictly_sorted((a, b) => a < b)
  require every key: ProspectKey {
    found.has(key) == is_running_with(db, id, caller_id, now, key)
  }

  claim found == running_with(db, id, caller_id, now)

  spec keys = db.deals.entries().map(row => row.0)
  spec saved = running_with(db, id, caller_id, now)
  prove db.deals.entries().strictly_sorted((a, b) => a.0 < b.0)
  prove keys.strictly_sorted((a, b) => a < b)
  prove saved.strictly_sorted((a, b) => a < b)
  prove every key in found { keys.has(key) }
  prove every key in found { saved.has(key) }
  prove every key in saved { found.has(key) }
  same_members_sorted(found, saved, (a, b) => a < b)
}

// All that `hand_over` needs to know of its move.
pub proof fn what_a_move_leaves(
  before: State,
  after: State,
  id: Str,
  moved: [ProspectKey],
  hand_over_id: Text,
  handed: HandOver,
) {
  require has_moved(before, after, moved, hand_over_id, handed)
  require every key in moved {
    is_running_with(before, id, handed.from_id, handed.handed_at, key)
  }

  claim same_comparison(before, after, id)
  claim every caller_id in [handed.from_id, handed.to_id] {
    would_balance(before, id, moved, handed.to_id, caller_id)
      == valid.is_within_one(after, id, caller_id)
  }

  claim if valid.never_owed_two(before)
      and valid.owes_at_most_one(after, id, handed.to_id, handed.handed_at) {
    valid.never_owed_two(after)
  }

  same_deals_but_for_callers(before, after, id)
  prove every shown: Comparison {
    every moment: Moment {
      shown.is_true_of(after.deals_in(id), moment) == shown.is_true_of(before.deals_in(id), moment)
    }
  } by {
    comparison.callers_change_nothing(shown, after.deals_in(id), before.deals_in(id), moment)
  }

  prove every caller_id in [handed.from_id, handed.to_id] {
    would_balance(before, id, moved, handed.to_id, caller_id)
      == valid.is_within_one(after, id, caller_id)
  } by {
    totals_follow(before, after, id, moved, handed.to_id, caller_id)
  }

  if valid.owes_at_most_one(after, id, handed.to_id, handed.handed_at) {
    still_never_owed_two(before, after, id, moved, hand_over_id, handed)
  }
}

// The totals after a move are those that `may_hand_over` works out before it.
proof fn totals_follow(
  before: State,
  after: State,
  id: Str,
  moving: [ProspectKey],
  to_id: Str,
  caller_id: Str,
) {
  require every key: ProspectKey {
    was = before.deals.row(key)
    after.deals.row(key) == if moving.has(key) { was?.with_caller(to_id) } else { was }
  }

  claim after.dealt_to(id, caller_id, :a).size()
    == total_after(before, id, moving, to_id, caller_id, :a)
  claim after.dealt_to(id, caller_id, :b).size()
    == total_after(before, id, moving, to_id, caller_id, :b)
}

// Each who moved has a line from this moment, by when any other who had no result must have ended.
proof fn still_never_owed_two(
  before: State,
  after: State,
  id: Str,
  moved: [ProspectKey],
  hand_over_id: Text,
  handed: HandOver,
) {
  require has_moved(before, after, moved, hand_over_id, handed)
  require every key in moved {
    is_running_with(before, id, handed.from_id, handed.handed_at, key)
  }

  require valid.owes_at_most_one(after, id, handed.to_id, handed.handed_at)
  claim if valid.never_owed_two(before) { valid.never_owed_two(after) }

  prove every key: ProspectKey {
    every moment: Moment {
      if valid.came_no_sooner(before, key, moment) { valid.came_no_sooner(after, key, moment) }
    }
  }

  prove every key: ProspectKey {
    every moment: Moment {
      if moved.has(key) and moment <= handed.handed_at { valid.came_no_sooner(after, key, moment) }
    }
  } by {
    if moved.has(key) {
      prove after.hand_overs.row((key.0, key.1, hand_over_id)) == handed
    }
  }
}

// If each row changes only in its caller, the same is true of a campaign's list of deals.
proof fn same_deals_but_for_callers(before: State, after: State, campaign_id: Str) {
  require every key: ProspectKey {
    after.deals.row(key)?.without_caller() == before.deals.row(key)?.without_caller()
  }

  claim after.deals_in(campaign_id).map(it => it.without_caller())
    == before.deals_in(campaign_id).map(it => it.without_caller())

  spec was = before.deals.entries().map(row => (row.0, row.1.without_caller()))
  spec now = after.deals.entries().map(row => (row.0, row.1.without_caller()))
  prove before.deals.entries().strictly_sorted((a, b) => a.0 < b.0)
  prove after.deals.entries().strictly_sorted((a, b) => a.0 < b.0)
  prove was.strictly_sorted((a, b) => a.0 < b.0)
  prove now.strictly_sorted((a, b) => a.0 < b.0)
  prove every row in was { now.has(row) }
  prove every row in now { was.has(row) }
  same_members_sorted(was, now, (a, b) => a.0 < b.0)
  list_lemmas.filter_of_map(
    before.deals.entries(),
    row => (row.0, row.1.without_caller()),
    row => row.0.0 == campaign_id,
  )
  list_lemmas.filter_of_map(
    after.deals.entries(),
    row => (row.0, row.1.without_caller()),
    row => row.0.0 == campaign_id,
  )
  prove before.deals_in(campaign_id).map(it => it.without_caller())
    == was.filter(row => row.0.0 == campaign_id).map(row => row.1)
  prove after.deals_in(campaign_id).map(it => it.without_caller())
    == now.filter(row => row.0.0 == campaign_id).map(row => row.1)
}
