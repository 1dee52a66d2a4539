// Proves that a caller's screens give away no detail of a prospect who isn't theirs, even by a
// count, an order or a refusal. Each function asks a query, swaps those details for any others, and
// asks again. Nothing calls them. Add one for each new query that callers can make.
//
// The desk and the summary do tell how many are left to take. So for those, the swap mustn't hold
// back a prospect who was left, or free one who was held back.
import server/backend { Now, User }
import server/private_rows { Private }
import ./access
import ./call_log
import ./campaigns
import ./desk
import ./prospects
import ./prospects_spec
import ./records { Listing }
import ./state { ProspectKey, State }

type Reply<T, E> = sent(T) | refused(E)

fn reply<T, E>(ask: fn() -> T fails E) -> Reply<T, E> {
  :sent(ask() catch refusal { return :refused(refusal) })
}

pub fn sheet_hides_other_prospects(
  edit db: State,
  user: User,
  now: Now,
  id: Text,
  prospect_id: Text,
  hidden: ProspectKey,
  other_listing: Private<Listing>,
) -> ProofOnly<Bool> fails nothing {
  claim result

  if not is_hidden_from(db, user, hidden) { return proof_only(true) }
  before = reply(() => call_log.sheet(user, db, now, id, prospect_id))
  db.prospects.put(hidden, other_listing)
  after = reply(() => call_log.sheet(user, db, now, id, prospect_id))
  proof_only(identical(before, after))
}

pub fn desk_hides_other_prospects(
  edit db: State,
  user: User,
  now: Now,
  id: Text,
  hidden: ProspectKey,
  other_listing: Private<Listing>,
) -> ProofOnly<Bool> fails nothing {
  claim result

  if not is_hidden_from(db, user, hidden) { return proof_only(true) }
  own = access.deals(db, user, id)
  before = reply(() => desk.mine(user, db, now, id))
  was_left = prospects.can_be_taken(db, hidden)
  db.prospects.put(hidden, other_listing)
  if prospects.can_be_taken(db, hidden) != was_left { return proof_only(true) }

  // The desk says when nobody is left, and the same prospects are.
  prove every key: ProspectKey {
    prospects_spec.is_left(db, key) == prospects_spec.is_left(old db, key)
  }

  same = access.deals(db, user, id)
  after = reply(() => desk.mine(user, db, now, id))

  // Settling these first keeps the search short.
  prove identical(own, same)
  prove every row in own {
    identical(db.prospects.row(row.0), (old db).prospects.row(row.0))
  }

  prove (before is :sent(_)) == (after is :sent(_))
  prove if (before, after) is (:sent(was), :sent(shown)) { was.obstacle == shown.obstacle }
  prove if (before, after) is (:sent(was), :sent(shown)) {
    identical(was.prospects, shown.prospects)
  }

  proof_only(identical(before, after))
}

pub fn summary_hides_other_prospects(
  edit db: State,
  user: User,
  now: Now,
  id: Text,
  hidden: ProspectKey,
  other_listing: Private<Listing>,
) -> ProofOnly<Bool> fails nothing {
  claim result

  if not is_hidden_from(db, user, hidden) { return proof_only(true) }
  before = reply(() => campaigns.summary(user, db, now, id))
  was_left = prospects.can_be_taken(db, hidden)
  db.prospects.put(hidden, other_listing)
  if prospects.can_be_taken(db, hidden) != was_left { return proof_only(true) }

  proof prospects_spec.same_are_left(old db, db, id)
  after = reply(() => campaigns.summary(user, db, now, id))
  prove (before is :sent(_)) == (after is :sent(_))
  prove if (before, after) is (:sent(was), :sent(shown)) { was.untaken == shown.untaken }
  proof_only(identical(before, after))
}

// This doesn't ask access.stet, or a mistake there would change the rule along with the code.
fn is_hidden_from(db: State, user: User, key: ProspectKey) -> Bool {
  user.role < 1 and db.prospects.has(key) and db.deals.get(key)?.caller_id != user.id
}
