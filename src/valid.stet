// What's true of all the saved deals, however many changes they've been through. Nothing here runs.
// A new server starts out with it, and `State.rules` has it proved that each change keeps it.
import server/private_rows { Private }
import ../share/phone { local_digits }
import ./deal { Deal, Version }
import ./records { Entry, Phone }
import ./state { ProspectKey, State }

pub proof fn a_new_state_is_valid() { claim is_balanced(State {}) and never_owed_two(State {}) }

// In each campaign, each caller's totals for the two versions differ by at most one.
pub spec fn is_balanced(db: State) -> Bool {
  every campaign_id: Text {
    every caller_id: Text { is_within_one(db, campaign_id, caller_id) }
  }
}

pub spec fn is_within_one(db: State, campaign_id: Str, caller_id: Str) -> Bool {
  a = db.dealt_to(campaign_id, caller_id, :a).size()
  b = db.dealt_to(campaign_id, caller_id, :b).size()
  -1 <= a - b <= 1
}

// No caller has owed two results at once in a campaign (owed.stet). That is, of any two of their
// prospects who have no result, one had ended by the time that the other became theirs.
pub spec fn never_owed_two(db: State) -> Bool {
  every key: ProspectKey {
    every other_key: ProspectKey {
      if key != other_key
          and key.0 == other_key.0
          and db.deals.row(key) is some(one)
          and db.deals.row(other_key) is some(other)
          and one.caller_id == other.caller_id
          and one.outcome is none
          and other.outcome is none {
        came_no_sooner(db, other_key, one.ends_at) or came_no_sooner(db, key, other.ends_at)
      }
    }
  }
}

// Whether a prospect was taken, or handed over, at this moment or after it.
pub spec fn came_no_sooner(db: State, key: ProspectKey, moment: Moment) -> Bool {
  (db.deals.row(key) is some(dealt) and moment <= dealt.dealt_at) or any id: Text {
    db.hand_overs.row((key.0, key.1, id)) is some(handed) and moment <= handed.handed_at
  }
}

// Whether this prospect is this caller's, and is running with no result.
pub spec fn is_owed_by(db: State, key: ProspectKey, caller_id: Str, now: Moment) -> Bool {
  db.deals.row(key) is some(it)
    and it.caller_id == caller_id
    and it.outcome is none
    and now < it.ends_at
}

pub spec fn owes_any(db: State, campaign_id: Str, caller_id: Str, now: Moment) -> Bool {
  any id: Text { is_owed_by(db, (campaign_id, id), caller_id, now) }
}

pub spec fn owes_at_most_one(db: State, campaign_id: Str, caller_id: Str, now: Moment) -> Bool {
  every one: Text {
    every other: Text {
      if is_owed_by(db, (campaign_id, one), caller_id, now)
          and is_owed_by(db, (campaign_id, other), caller_id, now) {
        one == other
      }
    }
  }
}

// A list of just the deals that a caller owes is as long as those two say.
pub proof fn count_of_owed(
  db: State,
  campaign_id: Str,
  caller_id: Str,
  now: Moment,
  owed: [(ProspectKey, Deal)],
) {
  require owed.strictly_sorted((a, b) => a.0 < b.0)
  require every row in owed {
    row.0.0 == campaign_id and is_owed_by(db, row.0, caller_id, now)
  }

  require every id: Text {
    if is_owed_by(db, (campaign_id, id), caller_id, now) {
      any row in owed { row.0.1 == id }
    }
  }

  claim (owed.size > 0) == owes_any(db, campaign_id, caller_id, now)
  claim (owed.size <= 1) == owes_at_most_one(db, campaign_id, caller_id, now)

  if owed.size > 0 {
    prove is_owed_by(db, (campaign_id, owed[0].0.1), caller_id, now)
  }

  if owed.size > 1 {
    prove is_owed_by(db, (campaign_id, owed[1].0.1), caller_id, now)
  }
}

// So nobody ever owes two results, unless the clock is set back to before a take or a hand-over.
pub proof fn nobody_owes_two(db: State, campaign_id: Str, caller_id: Str, now: Moment) {
  require never_owed_two(db)
  require every key: ProspectKey {
    if db.deals.row(key) is some(it) { it.dealt_at <= now }
  }

  require every key: (Text, Text, Text) {
    if db.hand_overs.row(key) is some(it) { it.handed_at <= now }
  }

  claim owes_at_most_one(db, campaign_id, caller_id, now)
}

// ## The do-not-call list, as the rows themselves have it

pub spec fn inside<T>(sealed: Private<T>) -> T? { sealed.read(private_rows.read_as(sealed.owner)) }

pub spec fn blocks(entry: Entry, phone: Str) -> Bool {
  entry.lift is none
    and inside(entry.phone) is some(listed)
    and local_digits(listed) == local_digits(phone)
}

pub spec fn is_listed(db: State, phone: Str) -> Bool {
  db.do_not_call.contents().filter((_, entry) => blocks(entry, phone)).size() > 0
}

pub spec fn is_do_not_call(db: State, key: ProspectKey) -> Bool {
  db.prospects.row(key) is some(sealed)
    and inside(sealed) is some(listing)
    and is_listed(db, listing.contact.phone)
}

pub spec fn is_left(db: State, key: ProspectKey) -> Bool {
  db.prospects.row(key) is not none and db.deals.row(key) is none and not is_do_not_call(db, key)
}

// Everyone on a campaign's list who is neither dealt nor held back, once each.
pub spec fn left_in(db: State, campaign_id: Str) -> [ProspectKey] {
  db.prospects.entries().map(row => row.0).filter(key => key.0 == campaign_id and is_left(db, key))
}

pub proof fn an_entry_lists_its_number(before: State, after: State, id: Text, phone: Str) {
  require after.do_not_call.differs_only_at(before.do_not_call, id)
  require before.do_not_call.row(id) is none
  require after.do_not_call.row(id) is some(entry) and blocks(entry, phone)

  claim is_listed(after, phone)
  claim every other: Phone {
    if is_listed(before, other) { is_listed(after, other) }
  }
}

pub proof fn left_in_has_each_in_order(db: State, campaign_id: Str) {
  spec left = left_in(db, campaign_id)

  claim left.strictly_sorted((a, b) => a < b)
  claim every key in left { key.0 == campaign_id and is_left(db, key) }
  claim every key: ProspectKey {
    if key.0 == campaign_id and is_left(db, key) { left.has(key) }
  }

  spec keys = db.prospects.entries().map(row => row.0)
  prove db.prospects.entries().strictly_sorted((a, b) => a.0 < b.0)
  prove keys.strictly_sorted((a, b) => a < b)
  prove every key: ProspectKey {
    if db.prospects.row(key) is not none { keys.has(key) }
  }
}

pub proof fn same_are_left(one: State, other: State, campaign_id: Str) {
  require every key: ProspectKey { is_left(one, key) == is_left(other, key) }
  claim left_in(one, campaign_id) == left_in(other, campaign_id)

  left_in_has_each_in_order(one, campaign_id)
  left_in_has_each_in_order(other, campaign_id)
  same_members_sorted(left_in(one, campaign_id), left_in(other, campaign_id), (a, b) => a < b)
}

// ## Why it's enough to look at the callers who gain or lose a prospect

spec fn balances_each_move(before: State, after: State) -> Bool {
  every key: ProspectKey {
    match (before.deals.row(key), after.deals.row(key)) {
      (some(was), some(now)) => now.version == was.version
        and (now.caller_id == was.caller_id
          or (is_within_one(after, key.0, was.caller_id)
            and is_within_one(after, key.0, now.caller_id)))
      (some(_), none) => false
      (none, some(dealt)) => is_within_one(after, key.0, dealt.caller_id)
      (none, none) => true
    }
  }
}

pub proof fn balance_is_kept(before: State, after: State) {
  claim if is_balanced(before) and balances_each_move(before, after) { is_balanced(after) }

  if is_balanced(before) and balances_each_move(before, after) {
    prove every campaign_id: Text {
      every caller_id: Text { is_within_one(after, campaign_id, caller_id) }
    } by {
      if not is_within_one(after, campaign_id, caller_id) {
        // Neither total has moved, so they'd have been out of balance already.
        total_is_unchanged(before, after, campaign_id, caller_id, :a)
        total_is_unchanged(before, after, campaign_id, caller_id, :b)
      }
    }
  }
}

proof fn total_is_unchanged(
  before: State,
  after: State,
  campaign_id: Text,
  caller_id: Text,
  version: Version,
) {
  // Such a caller can't have gained or lost a prospect.
  require balances_each_move(before, after) and not is_within_one(after, campaign_id, caller_id)
  claim before.dealt_to(campaign_id, caller_id, version).size()
    == after.dealt_to(campaign_id, caller_id, version).size()
}

pub proof fn a_deal_adds_one(
  before: State,
  after: State,
  key: ProspectKey,
  caller_id: Str,
  version: Version,
) {
  spec was = before.dealt_to(key.0, caller_id, version)
  spec now = after.dealt_to(key.0, caller_id, version)

  require after.deals.differs_only_at(before.deals, key)
  require before.deals.row(key) is none and after.deals.row(key)?.caller_id == caller_id

  claim now.size() == was.size() + (if after.deals.row(key)?.version == version { 1 } else { 0 })

  if after.deals.row(key) is some(dealt) and dealt.version == version {
    prove now == was.with_entry(key, dealt)
    prove not was.has(key)
    prove now.size() == was.with_entry(key, dealt).size()
  } else {
    prove now == was
  }
}

// ## What a hand-over leaves alone

pub proof fn same_deals_but_for_callers(before: State, after: State, campaign_id: Str) {
  require every key: ProspectKey {
    after.deals.row(key)?.with_caller("") == before.deals.row(key)?.with_caller("")
  }

  claim after.deals_in(campaign_id).map(it => it.with_caller(""))
    == before.deals_in(campaign_id).map(it => it.with_caller(""))

  spec was = before.deals.entries().map(row => (row.0, row.1.with_caller("")))
  spec now = after.deals.entries().map(row => (row.0, row.1.with_caller("")))
  prove before.deals.entries().strictly_sorted((a, b) => a.0 < b.0)
  prove after.deals.entries().strictly_sorted((a, b) => a.0 < b.0)
  prove was.strictly_sorted((a, b) => a.0 < b.0)
  prove now.strictly_sorted((a, b) => a.0 < b.0)
  prove every row in was { now.has(row) }
  prove every row in now { was.has(row) }
  same_members_sorted(was, now, (a, b) => a.0 < b.0)
  filter_of_map(
    before.deals.entries(),
    row => (row.0, row.1.with_caller("")),
    row => row.0.0 == campaign_id,
  )
  filter_of_map(
    after.deals.entries(),
    row => (row.0, row.1.with_caller("")),
    row => row.0.0 == campaign_id,
  )
  prove before.deals_in(campaign_id).map(it => it.with_caller(""))
    == was.filter(row => row.0.0 == campaign_id).map(row => row.1)
  prove after.deals_in(campaign_id).map(it => it.with_caller(""))
    == now.filter(row => row.0.0 == campaign_id).map(row => row.1)
}

pub proof fn filter_of_map<T: Exact>(items: [T], change: fn(T) -> T, keeps: fn(T) -> Bool) {
  require every item in items { keeps(change(item)) == keeps(item) }
  claim identical(items.map(change).filter(keeps), items.filter(keeps).map(change))

  if items.size > 0 {
    spec rest = items[..items.size - 1]
    filter_of_map(rest, change, keeps)
    prove identical(items, rest + [items[items.size - 1]])
  }
}
