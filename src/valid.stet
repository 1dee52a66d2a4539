// Two things are true of all the saved deals, however many changes they've been through:
// `is_balanced` and `never_owed_two`. A new server starts out with both, and `State.rules` has it
// proved that each change keeps them. Nothing here runs.
import ./deal { Deal, Version }
import ./state { ProspectKey, State }

pub proof fn a_new_state_is_valid() { claim is_balanced(State {}) and never_owed_two(State {}) }

// ## Balance

// In each campaign, each caller's totals for the two versions differ by at most one.
pub spec fn is_balanced(db: State) -> Bool {
  every campaign_id: Text {
    every caller_id: Text { is_within_one(db, campaign_id, caller_id) }
  }
}

pub spec fn is_within_one(db: State, campaign_id: Str, caller_id: Str) -> Bool {
  a = db.dealt_to(campaign_id, caller_id, :a).size()
  b = db.dealt_to(campaign_id, caller_id, :b).size()
  -1 <= a - b <= 1
}

// Each caller who gains or loses a prospect is left in balance, which is all that the rules look
// at.
spec fn balances_each_move(before: State, after: State) -> Bool {
  every key: ProspectKey {
    match (before.deals.row(key), after.deals.row(key)) {
      (some(was), some(now)) => now.version == was.version
        and (now.caller_id == was.caller_id
          or (is_within_one(after, key.0, was.caller_id)
            and is_within_one(after, key.0, now.caller_id)))
      (some(_), none) => false
      (none, some(dealt)) => is_within_one(after, key.0, dealt.caller_id)
      (none, none) => true
    }
  }
}

// That's enough, since nobody else's totals move.
pub proof fn balance_is_kept(before: State, after: State) {
  claim if is_balanced(before) and balances_each_move(before, after) { is_balanced(after) }

  if is_balanced(before) and balances_each_move(before, after) {
    prove every campaign_id: Text {
      every caller_id: Text { is_within_one(after, campaign_id, caller_id) }
    } by {
      if not is_within_one(after, campaign_id, caller_id) {
        // Neither total has moved, so they'd have been out of balance already.
        total_is_unchanged(before, after, campaign_id, caller_id, :a)
        total_is_unchanged(before, after, campaign_id, caller_id, :b)
      }
    }
  }
}

proof fn total_is_unchanged(
  before: State,
  after: State,
  campaign_id: Text,
  caller_id: Text,
  version: Version,
) {
  // Such a caller can't have gained or lost a prospect.
  require balances_each_move(before, after) and not is_within_one(after, campaign_id, caller_id)
  claim before.dealt_to(campaign_id, caller_id, version).size()
    == after.dealt_to(campaign_id, caller_id, version).size()
}

pub proof fn a_deal_adds_one(
  before: State,
  after: State,
  key: ProspectKey,
  caller_id: Str,
  version: Version,
) {
  spec was = before.dealt_to(key.0, caller_id, version)
  spec now = after.dealt_to(key.0, caller_id, version)

  require after.deals.differs_only_at(before.deals, key)
  require before.deals.row(key) is none and after.deals.row(key)?.caller_id == caller_id

  claim now.size() == was.size() + (if after.deals.row(key)?.version == version { 1 } else { 0 })

  if after.deals.row(key) is some(dealt) and dealt.version == version {
    prove now == was.with_entry(key, dealt)
    prove not was.has(key)
    prove now.size() == was.with_entry(key, dealt).size()
  } else {
    prove now == was
  }
}

// ## Owed results

// No caller has owed two results at once in a campaign (owed.stet). That is, of any two of their
// prospects who have no result, one had ended by the time that the other became theirs.
pub spec fn never_owed_two(db: State) -> Bool {
  every key: ProspectKey {
    every other_key: ProspectKey {
      if key != other_key
          and key.0 == other_key.0
          and db.deals.row(key) is some(one)
          and db.deals.row(other_key) is some(other)
          and one.caller_id == other.caller_id
          and one.outcome is none
          and other.outcome is none {
        came_no_sooner(db, other_key, one.ends_at) or came_no_sooner(db, key, other.ends_at)
      }
    }
  }
}

// Whether a prospect was taken, or handed over, at this moment or after it.
pub spec fn came_no_sooner(db: State, key: ProspectKey, moment: Moment) -> Bool {
  (db.deals.row(key) is some(dealt) and moment <= dealt.dealt_at) or any id: Text {
    db.hand_overs.row((key.0, key.1, id)) is some(handed) and moment <= handed.handed_at
  }
}

// Whether this prospect is this caller's, and is running with no result.
pub spec fn is_owed_by(db: State, key: ProspectKey, caller_id: Str, now: Moment) -> Bool {
  db.deals.row(key) is some(it)
    and it.caller_id == caller_id
    and it.outcome is none
    and now < it.ends_at
}

pub spec fn owes_any(db: State, campaign_id: Str, caller_id: Str, now: Moment) -> Bool {
  any id: Text { is_owed_by(db, (campaign_id, id), caller_id, now) }
}

pub spec fn owes_at_most_one(db: State, campaign_id: Str, caller_id: Str, now: Moment) -> Bool {
  every one: Text {
    every other: Text {
      if is_owed_by(db, (campaign_id, one), caller_id, now)
          and is_owed_by(db, (campaign_id, other), caller_id, now) {
        one == other
      }
    }
  }
}

// A list of just the deals that a caller owes is as long as those two say.
pub proof fn count_of_owed(
  db: State,
  campaign_id: Str,
  caller_id: Str,
  now: Moment,
  owed: [(ProspectKey, Deal)],
) {
  require owed.strictly_sorted((a, b) => a.0 < b.0)
  require every row in owed {
    row.0.0 == campaign_id and is_owed_by(db, row.0, caller_id, now)
  }

  require every id: Text {
    if is_owed_by(db, (campaign_id, id), caller_id, now) {
      any row in owed { row.0.1 == id }
    }
  }

  claim (owed.size > 0) == owes_any(db, campaign_id, caller_id, now)
  claim (owed.size <= 1) == owes_at_most_one(db, campaign_id, caller_id, now)

  if owed.size > 0 {
    prove is_owed_by(db, (campaign_id, owed[0].0.1), caller_id, now)
  }

  if owed.size > 1 {
    prove is_owed_by(db, (campaign_id, owed[1].0.1), caller_id, now)
  }
}

// So nobody ever owes two results, unless the clock is set back to before a take or a hand-over.
pub proof fn nobody_owes_two(db: State, campaign_id: Str, caller_id: Str, now: Moment) {
  require never_owed_two(db)
  require every key: ProspectKey {
    if db.deals.row(key) is some(it) { it.dealt_at <= now }
  }

  require every key: (Text, Text, Text) {
    if db.hand_overs.row(key) is some(it) { it.handed_at <= now }
  }

  claim owes_at_most_one(db, campaign_id, caller_id, now)
}
