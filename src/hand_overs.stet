// A lead hands one caller's running prospects to another, as when the first leaves or falls ill.
import calls { Seen }
import server/backend { Staff, Tx }
import ./access
import ./account
import ./records { HandOver }
import ./roles
import ./state { ProspectKey, State }

// A line of a prospect's history, with everyone's name as it is today.
pub data ShownHandOver { key id: Text, from: Text, to: Text, handed_by: Text, handed_at: Moment }

// The latest comes first, so the last is from whoever took the prospect.
pub fn history(db: State, key: ProspectKey) -> List<ShownHandOver> {
  db.hand_overs.all().under(key).reversed().to_list().map(((row_key, handed)) => ShownHandOver {
    id: row_key.2,
    from: account.name_of(db, handed.from_id),
    to: account.name_of(db, handed.to_id),
    handed_by: account.name_of(db, handed.handed_by),
    handed_at: handed.handed_at,
  })
}

// Moves all of them in one campaign, or none. `count_seen` is the number that the lead confirmed.
export mutation hand_over(
  staff: Staff,
  edit db: State,
  edit tx: Tx,
  id: Text,
  from_id: Text,
  to_id: Text,
  count_seen: Seen<Int>,
) {
  _ = access.campaign_to_lead(db, staff, id)
  moving = running_prospects(db, id, from_id, tx.now)
  if moving.is_empty() {
    fail calls.invalid("That caller has no running prospects here, so there's nobody to move.")
  }

  if why_not_to(db, tx, from_id, to_id) is some(reason) { fail calls.invalid(reason) }
  count_seen.check_unchanged(
    moving.size,
    "The number who would move has changed, so nobody was moved. Look again before you confirm.",
  )

  handed = HandOver { from_id, to_id, handed_by: tx.user_id, handed_at: tx.now }
  move(edit db, moving, tx.new_id(), handed)

  // A refusal undoes the move.
  check_balance(db, id, to_id)
  check_balance(db, id, from_id)
}

fn running_prospects(db: State, id: Str, caller_id: Str, now: Moment) -> List<ProspectKey> {
  own_deals = db.deals.all_with_key(it => it.caller, (id, caller_id)).to_list()
  own_deals.filter(((_, dealt)) => not dealt.has_ended(now)).map(((key, _)) => key)
}

fn why_not_to(db: State, tx: Tx, from_id: Str, to_id: Str) -> Text? {
  member = tx.members.get(to_id) else return "That person has no account. Choose another caller."
  name = account.name_of(db, to_id)
  if to_id == from_id { return "They're already with {name}. Choose another caller." }
  if roles.is_lead(member.role) { return "{name} is a lead, and leads don't make calls." }
  if member.disabled { return "{name} is disabled. Choose another caller." }
  if member.invited { return "{name} hasn't accepted their invitation yet." }

  none
}

fn move(edit db: State, keys: [ProspectKey], hand_over_id: Str, handed: HandOver) {
  for key in keys {
    dealt = db.deals.get(key) else panic("only a dealt prospect is running")
    db.deals.put(key, dealt.with_caller(handed.to_id))
    db.hand_overs.insert((key.0, key.1, hand_over_id), handed)
  }
}

// The spec keeps each caller's totals within one, and a hand-over is no exception (NOTES.md).
fn check_balance(db: State, id: Str, caller_id: Str) {
  (a, b) = (db.dealt_count(id, caller_id, :a), db.dealt_count(id, caller_id, :b))
  if -1 <= a - b <= 1 { return }

  totals = "{a.with_commas()} of A and {b.with_commas()} of B"
  fail calls.invalid(
    "That would leave {account.name_of(db, caller_id)} with {totals}, so nobody was moved. A caller's totals can differ by at most one."
  )
}
