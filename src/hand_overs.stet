// A lead hands one caller's running prospects to another, as when the first leaves or falls ill.
import calls { Seen }
import server/backend { Staff, Tx }
import ./access
import ./account
import ./comparison { Comparison }
import ./deal { Version }
import ./hand_overs_spec
import ./owed
import ./records { HandOver }
import ./roles
import ./state { ProspectKey, State }
import ./valid

// A line of a prospect's history, with everyone's name as it is today.
pub data ShownHandOver { key id: Text, from: Text, to: Text, handed_by: Text, handed_at: Moment }

// The latest comes first, so the last is from whoever took the prospect.
pub fn history(db: State, key: ProspectKey) -> List<ShownHandOver> {
  db.hand_overs.all().under(key).reversed().to_list().map(((row_key, handed)) => ShownHandOver {
    id: row_key.2,
    from: account.name_of(db, handed.from_id),
    to: account.name_of(db, handed.to_id),
    handed_by: account.name_of(db, handed.handed_by),
    handed_at: handed.handed_at,
  })
}

// Moves all of them in one campaign, or none. `count_seen` is the number that the lead confirmed.
export mutation hand_over(
  staff: Staff,
  edit db: State,
  edit tx: Tx,
  id: Text,
  from_id: Text,
  to_id: Text,
  count_seen: Seen<Int>,
) {
  // Just that caller's running prospects in that campaign move, and only their caller changes.
  claim if succeeds {
    every key: ProspectKey {
      db.deals.row(key)
        == if is_running_with(old db, id, from_id, tx.now, key) {
          (old db).deals.row(key)?.with_caller(to_id)
        } else {
          (old db).deals.row(key)
        }
    }
  }

  // Each of them gains one line of history, and nobody else does.
  claim if succeeds {
    every key: ProspectKey {
      db.hand_overs.count_in(:under(key)) - (old db).hand_overs.count_in(:under(key))
        == if is_running_with(old db, id, from_id, tx.now, key) { 1 } else { 0 }
    }
  }

  // Nobody's details or calls change, and nor does the comparison, today or on any later day.
  claim identical(db, State { ..old db, deals: db.deals, hand_overs: db.hand_overs })
  claim if succeeds {
    every shown: Comparison {
      every moment: Moment {
        shown.is_true_of(db.deals_in(id), moment) == shown.is_true_of((old db).deals_in(id), moment)
      }
    }
  }

  // The new caller is never left owing several results.
  claim if succeeds { valid.owes_at_most_one(db, id, to_id, tx.now) }
  claim if succeeds and valid.never_owed_two(old db) { valid.never_owed_two(db) }

  claim succeeds == may_hand_over(old db, old tx, id, from_id, to_id, count_seen.value)

  _ = access.campaign_to_lead(db, staff, id)
  moving = running_prospects(db, id, from_id, tx.now)
  if moving.is_empty() {
    fail calls.invalid("That caller has no running prospects here, so there's nobody to move.")
  }

  if why_not_to(db, tx, from_id, to_id) is some(reason) { fail calls.invalid(reason) }
  count_seen.check_unchanged(
    moving.size,
    "The number who would move has changed, so nobody was moved. Look again before you confirm.",
  )

  handed = HandOver { from_id, to_id, handed_by: tx.user_id, handed_at: tx.now }
  hand_over_id = tx.new_id()
  move(edit db, moving, hand_over_id, handed)

  // Only the callers have changed, and the totals are those that `may_hand_over` works out.
  proof totals_follow(old db, db, id, moving, to_id, to_id)
  proof totals_follow(old db, db, id, moving, to_id, from_id)
  proof hand_overs_spec.same_deals_but_for_callers(old db, db, id)
  prove every shown: Comparison {
    every moment: Moment {
      shown.is_true_of(db.deals_in(id), moment) == shown.is_true_of((old db).deals_in(id), moment)
    }
  } by {
    comparison.callers_change_nothing(shown, db.deals_in(id), (old db).deals_in(id), moment)
  }

  // A refusal undoes the move.
  check_owed_results(db, id, to_id, tx.now)
  check_balance(db, id, to_id)
  check_balance(db, id, from_id)
  proof still_never_owed_two(old db, db, id, moving, hand_over_id, handed)
}

// Someone would move, the lead knows how many, they'd go to another caller who can sign in and who
// would owe at most one result, and both callers would be left in balance.
spec fn may_hand_over(db: State, tx: Tx, id: Str, from_id: Str, to_id: Str, count: Int) -> Bool {
  moving = running_with(db, id, from_id, tx.now)
  db.campaigns.has(id)
    and 0 < moving.size
    and count == moving.size
    and to_id != from_id
    and tx.members.get(to_id) is some(member)
    and member.role < 1
    and not member.disabled
    and not member.invited
    and owe_at_most_one_between_them(db, id, from_id, to_id, tx.now)
    and would_balance(db, id, moving, to_id, to_id)
    and would_balance(db, id, moving, to_id, from_id)
}

spec fn owe_at_most_one_between_them(
  db: State,
  id: Str,
  from_id: Str,
  to_id: Str,
  now: Moment,
) -> Bool {
  valid.owes_at_most_one(db, id, from_id, now)
    and valid.owes_at_most_one(db, id, to_id, now)
    and not (valid.owes_any(db, id, from_id, now) and valid.owes_any(db, id, to_id, now))
}

spec fn would_balance(
  db: State,
  id: Str,
  moving: [ProspectKey],
  to_id: Str,
  caller_id: Str,
) -> Bool {
  a = total_after(db, id, moving, to_id, caller_id, :a)
  b = total_after(db, id, moving, to_id, caller_id, :b)
  -1 <= a - b <= 1
}

spec fn total_after(
  db: State,
  id: Str,
  moving: [ProspectKey],
  to_id: Str,
  caller_id: Str,
  version: Version,
) -> Int {
  db.deals.contents()
    .filter((key, it) => {
      key.0 == id
        and it.version == version
        and if moving.has(key) { to_id == caller_id } else { it.caller_id == caller_id }
    })
    .size()
}

spec fn is_running_with(db: State, id: Str, caller_id: Str, now: Moment, key: ProspectKey) -> Bool {
  key.0 == id and db.deals.row(key) is some(it) and it.caller_id == caller_id and now < it.ends_at
}

spec fn running_with(db: State, id: Str, caller_id: Str, now: Moment) -> [ProspectKey] {
  db.deals.entries().map(row => row.0).filter(key => is_running_with(db, id, caller_id, now, key))
}

fn running_prospects(db: State, id: Str, caller_id: Str, now: Moment) -> List<ProspectKey> {
  claim result == running_with(db, id, caller_id, now)
  claim result.all_distinct(key => key)
  claim every key: ProspectKey {
    result.has(key) == is_running_with(db, id, caller_id, now, key)
  }

  own_deals = db.deals.all_with_key(it => it.caller, (id, caller_id)).to_list()
  found = own_deals.filter(((_, dealt)) => not dealt.has_ended(now)).map(((key, _)) => key)

  // These two lists have the same keys, and both are in order.
  spec keys = db.deals.entries().map(row => row.0)
  spec saved = running_with(db, id, caller_id, now)
  prove db.deals.entries().strictly_sorted((a, b) => a.0 < b.0)
  prove keys.strictly_sorted((a, b) => a < b)
  prove saved.strictly_sorted((a, b) => a < b)
  prove own_deals.strictly_sorted((a, b) => a.0 < b.0)
  prove found.strictly_sorted((a, b) => a < b)
  prove every key: ProspectKey {
    found.has(key) == is_running_with(db, id, caller_id, now, key)
  }

  prove every key in found { keys.has(key) }
  prove every key in found { saved.has(key) }
  prove every key in saved { found.has(key) }
  proof same_members_sorted(found, saved, (a, b) => a < b)

  found
}

fn why_not_to(db: State, tx: Tx, from_id: Str, to_id: Str) -> Text? {
  member = tx.members.get(to_id) else return "That person has no account. Choose another caller."
  name = account.name_of(db, to_id)
  if to_id == from_id { return "They're already with {name}. Choose another caller." }
  if roles.is_lead(member.role) { return "{name} is a lead, and leads don't make calls." }
  if member.disabled { return "{name} is disabled. Choose another caller." }
  if member.invited { return "{name} hasn't accepted their invitation yet." }

  none
}

fn move(edit db: State, keys: [ProspectKey], hand_over_id: Str, handed: HandOver) {
  proved require keys.all_distinct(key => key)
  claim has_moved(old db, db, keys, hand_over_id, handed)

  for at, key in keys {
    invariant has_moved(old db, db, keys[..at], hand_over_id, handed)

    dealt = db.deals.get(key) else panic("only a dealt prospect is running")
    db.deals.put(key, dealt.with_caller(handed.to_id))
    db.hand_overs.insert((key.0, key.1, hand_over_id), handed)
  }
}

// Each of these prospects has the new caller and one more line, and no other row has changed.
spec fn has_moved(
  before: State,
  after: State,
  keys: [ProspectKey],
  id: Str,
  handed: HandOver,
) -> Bool {
  every key: ProspectKey {
    was = before.deals.row(key)
    after.deals.row(key) == if keys.has(key) { was?.with_caller(handed.to_id) } else { was }
  }
    and every key: (Text, Text, Text) {
      if keys.has((key.0, key.1)) and key.2 == id {
        before.hand_overs.row(key) is none and after.hand_overs.row(key) == handed
      } else {
        after.hand_overs.row(key) == before.hand_overs.row(key)
      }
    }
    and every key: ProspectKey {
      after.hand_overs.count_in(:under(key))
        == before.hand_overs.count_in(:under(key)) + (if keys.has(key) { 1 } else { 0 })
    }
}

proof fn totals_follow(
  before: State,
  after: State,
  id: Str,
  moving: [ProspectKey],
  to_id: Str,
  caller_id: Str,
) {
  require every key: ProspectKey {
    was = before.deals.row(key)
    after.deals.row(key) == if moving.has(key) { was?.with_caller(to_id) } else { was }
  }

  claim after.dealt_to(id, caller_id, :a).size()
    == total_after(before, id, moving, to_id, caller_id, :a)
  claim after.dealt_to(id, caller_id, :b).size()
    == total_after(before, id, moving, to_id, caller_id, :b)
}

// Each who moved has a line from this moment, by when any other who had no result must have ended.
proof fn still_never_owed_two(
  before: State,
  after: State,
  id: Str,
  moved: [ProspectKey],
  hand_over_id: Text,
  handed: HandOver,
) {
  require has_moved(before, after, moved, hand_over_id, handed)
  require every key in moved {
    is_running_with(before, id, handed.from_id, handed.handed_at, key)
  }

  require valid.owes_at_most_one(after, id, handed.to_id, handed.handed_at)
  claim if valid.never_owed_two(before) { valid.never_owed_two(after) }

  prove every key: ProspectKey {
    every moment: Moment {
      if valid.came_no_sooner(before, key, moment) { valid.came_no_sooner(after, key, moment) }
    }
  }

  prove every key: ProspectKey {
    every moment: Moment {
      if moved.has(key) and moment <= handed.handed_at { valid.came_no_sooner(after, key, moment) }
    }
  } by {
    if moved.has(key) {
      prove after.hand_overs.row((key.0, key.1, hand_over_id)) == handed
    }
  }
}

fn check_owed_results(db: State, id: Str, caller_id: Str, now: Moment) {
  claim succeeds == valid.owes_at_most_one(db, id, caller_id, now)

  count = owed.count(db, id, caller_id, now)
  if count <= 1 { return }

  fail calls.invalid(
    "That would leave {account.name_of(db, caller_id)} with {count.with_commas()} running prospects who have no result, so nobody was moved. Results have to be logged first."
  )
}

// The spec keeps each caller's totals within one, and a hand-over is no exception (NOTES.md).
fn check_balance(db: State, id: Str, caller_id: Str) {
  (a, b) = (db.dealt_count(id, caller_id, :a), db.dealt_count(id, caller_id, :b))
  if -1 <= a - b <= 1 { return }

  totals = "{a.with_commas()} of A and {b.with_commas()} of B"
  fail calls.invalid(
    "That would leave {account.name_of(db, caller_id)} with {totals}, so nobody was moved. A caller's totals can differ by at most one."
  )
}
