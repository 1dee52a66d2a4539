// A lead hands one caller's running prospects to another, as when the first leaves or falls ill.
// hand_overs_spec.stet spells out what the claims here mean, and has their lemmas.
import calls { Seen }
import server/backend { Staff, Tx }
import ./access
import ./account
import ./hand_overs_spec {
  each_gains_a_line, has_moved, is_running_with, may_hand_over, only_callers_change, running_with,
  same_comparison,
}
import ./owed
import ./records { HandOver }
import ./roles
import ./state { ProspectKey, State }
import ./valid

// Moves all of them in one campaign, or none. `count_seen` is the number that the lead confirmed.
export mutation hand_over(
  staff: Staff,
  edit db: State,
  edit tx: Tx,
  id: Text,
  from_id: Text,
  to_id: Text,
  count_seen: Seen<Int>,
) {
  claim succeeds == may_hand_over(old db, old tx, id, from_id, to_id, count_seen.value)
  claim if succeeds { only_callers_change(old db, db, id, from_id, to_id, tx.now) }
  claim if succeeds { each_gains_a_line(old db, db, id, from_id, tx.now) }
  claim if succeeds { same_comparison(old db, db, id) }
  claim if succeeds { valid.owes_at_most_one(db, id, to_id, tx.now) }
  claim if succeeds and valid.never_owed_two(old db) { valid.never_owed_two(db) }

  // Nobody's details or calls change.
  claim identical(db, State { ..old db, deals: db.deals, hand_overs: db.hand_overs })

  _ = access.campaign_to_lead(db, staff, id)
  moving = running_prospects(db, id, from_id, tx.now)
  if moving.is_empty() {
    fail calls.invalid("That caller has no running prospects here, so there's nobody to move.")
  }

  if why_not_to(db, tx, from_id, to_id) is some(reason) { fail calls.invalid(reason) }
  count_seen.check_unchanged(
    moving.size,
    "The number who would move has changed, so nobody was moved. Look again before you confirm.",
  )

  handed = HandOver { from_id, to_id, handed_by: tx.user_id, handed_at: tx.now }
  hand_over_id = tx.new_id()
  move(edit db, moving, hand_over_id, handed)
  proof hand_overs_spec.what_a_move_leaves(old db, db, id, moving, hand_over_id, handed)

  // A refusal undoes the move.
  check_owed_results(db, id, to_id, tx.now)
  check_balance(db, id, to_id)
  check_balance(db, id, from_id)
}

fn running_prospects(db: State, id: Str, caller_id: Str, now: Moment) -> List<ProspectKey> {
  claim result == running_with(db, id, caller_id, now)
  claim result.all_distinct(key => key)
  claim every key: ProspectKey {
    result.has(key) == is_running_with(db, id, caller_id, now, key)
  }

  own_deals = db.deals.all_with_key(it => it.caller, (id, caller_id)).to_list()
  found = own_deals.filter(((_, dealt)) => not dealt.has_ended(now)).map(((key, _)) => key)
  prove own_deals.strictly_sorted((a, b) => a.0 < b.0)
  prove every key: ProspectKey {
    found.has(key) == is_running_with(db, id, caller_id, now, key)
  }

  proof hand_overs_spec.is_all_who_are_running(db, id, caller_id, now, found)
  found
}

fn move(edit db: State, keys: [ProspectKey], hand_over_id: Str, handed: HandOver) {
  proved require keys.all_distinct(key => key)
  claim has_moved(old db, db, keys, hand_over_id, handed)

  for at, key in keys {
    invariant has_moved(old db, db, keys[..at], hand_over_id, handed)

    dealt = db.deals.get(key) else panic("only a dealt prospect is running")
    db.deals.put(key, dealt.with_caller(handed.to_id))
    db.hand_overs.insert((key.0, key.1, hand_over_id), handed)
  }
}

// ## Refusals

fn why_not_to(db: State, tx: Tx, from_id: Str, to_id: Str) -> Text? {
  member = tx.members.get(to_id) else return "That person has no account. Choose another caller."
  name = account.name_of(db, to_id)
  if to_id == from_id { return "They're already with {name}. Choose another caller." }
  if roles.is_lead(member.role) { return "{name} is a lead, and leads don't make calls." }
  if member.disabled { return "{name} is disabled. Choose another caller." }
  if member.invited { return "{name} hasn't accepted their invitation yet." }

  none
}

fn check_owed_results(db: State, id: Str, caller_id: Str, now: Moment) {
  claim succeeds == valid.owes_at_most_one(db, id, caller_id, now)

  count = owed.count(db, id, caller_id, now)
  if count <= 1 { return }

  fail calls.invalid(
    "That would leave {account.name_of(db, caller_id)} with {count.with_commas()} running prospects who have no result, so nobody was moved. Results have to be logged first."
  )
}

// SPEC.md keeps each caller's totals within one, and a hand-over is no exception.
fn check_balance(db: State, id: Str, caller_id: Str) {
  (a, b) = (db.dealt_count(id, caller_id, :a), db.dealt_count(id, caller_id, :b))
  if -1 <= a - b <= 1 { return }

  totals = "{a.with_commas()} of A and {b.with_commas()} of B"
  fail calls.invalid(
    "That would leave {account.name_of(db, caller_id)} with {totals}, so nobody was moved. A caller's totals can differ by at most one."
  )
}

// ## The history

// A line of a prospect's history, with everyone's name as it is today.
pub data ShownHandOver { key id: Text, from: Text, to: Text, handed_by: Text, handed_at: Moment }

// The latest comes first, so the last is from whoever took the prospect.
pub fn history(db: State, key: ProspectKey) -> List<ShownHandOver> {
  db.hand_overs.all().under(key).reversed().to_list().map(((row_key, handed)) => ShownHandOver {
    id: row_key.2,
    from: account.name_of(db, handed.from_id),
    to: account.name_of(db, handed.to_id),
    handed_by: account.name_of(db, handed.handed_by),
    handed_at: handed.handed_at,
  })
}
