// What each of the rules in state.stet means. Each looks at the rows that one change has edited.
import server/private_rows
import server/saved_state { Tx }
import ../share/phone { is_rounded }
import ./access
import ./records { Entry }
import ./roles
import ./state { ProspectKey, State }
import ./valid

pub fn leaves_campaigns_and_lists(before: State, after: State) -> Bool {
  after.campaigns.all_changes(before.campaigns, (_, _, _) => false)
    and after.prospects.all_changes(before.prospects, (_, _, _) => false)
}

// This also keeps a campaign from being removed once it has a deal.
pub fn terms_are_fixed(before: State, after: State) -> Bool {
  after.campaigns.all_changes(before.campaigns, (id, old_campaign, new_campaign) => {
    was = old_campaign else return true
    after.deals.count_under(id) == 0 or new_campaign?.terms == was.terms
  })
}

pub fn deals_start_fairly(before: State, after: State, tx: Tx) -> Bool {
  after.deals.all_changes(before.deals, (key, old_deal, new_deal) => {
    (none, some(dealt)) = (old_deal, new_deal) else return true
    campaign = after.campaigns.get(key.0) else return false
    campaign.is_open
      and after.prospects.has(key)
      and dealt.caller_id == tx.user_id
      and not roles.is_lead(tx.role)
      and dealt.dealt_at == tx.now
      and dealt.ends_at == tx.now + 24h * campaign.terms.waiting_days
      and dealt.outcome is none
  })
}

// A caller owes at most one result in a campaign (owed.stet). This looks only at a prospect who is
// gained, since an earlier release may have saved several.
pub fn nobody_comes_to_owe_two(before: State, after: State, tx: Tx) -> Bool {
  after.deals.all_changes(before.deals, (key, old_deal, new_deal) => {
    dealt = new_deal else return true
    old_deal?.caller_id == dealt.caller_id
      or dealt.outcome is not none
      or is_only_one_owed(after, key, dealt.caller_id, tx.now)
  })
}

fn is_only_one_owed(db: State, key: ProspectKey, caller_id: Str, now: Moment) -> Bool {
  claim result == every other_key: ProspectKey {
    if other_key != key and other_key.0 == key.0 {
      not valid.is_owed_by(db, other_key, caller_id, now)
    }
  }

  own_deals = db.deals.all_with_key(it => it.caller, (key.0, caller_id)).to_list()
  own_deals.all(((other_key, other)) => {
    other_key == key or other.outcome is not none or other.ends_at <= now
  })
}

// A deal is never removed, and only its outcome and its caller can change.
pub fn deals_are_final(before: State, after: State) -> Bool {
  after.deals.all_changes(before.deals, (_, old_deal, new_deal) => {
    was = old_deal else return true
    dealt = new_deal else return false
    dealt == was.with_outcome(dealt.outcome).with_caller(dealt.caller_id)
  })
}

// Putting another name on a deal would change that person's version by the back door.
pub fn dealt_prospects_are_fixed(before: State, after: State) -> Bool {
  after.prospects.all_changes(before.prospects, (key, old_listing, _) => {
    old_listing is none or not after.deals.has(key)
  })
}

// The type Phone can't say this, since it has to go on fitting what earlier releases saved.
pub spec fn adds_no_rounded_number(before: State, after: State) -> Bool {
  every key: ProspectKey {
    if after.prospects.row(key) is some(sealed)
        and sealed.read(private_rows.read_as(sealed.owner)) is some(listing)
        and is_rounded(listing.contact.phone) {
      identical(before.prospects.row(key), after.prospects.row(key))
    }
  }
}

pub fn results_change_in_time(before: State, after: State, tx: Tx) -> Bool {
  after.deals.all_old_rows(before.deals, was => tx.now < was.ends_at)
}

pub fn results_are_ones_own(before: State, after: State, tx: Tx) -> Bool {
  after.deals.all_old_rows(before.deals, was => was.caller_id == tx.user_id)
    and after.calls.all_changes(before.calls, (key, _, _) => {
      after.deals.get((key.0, key.1))?.caller_id == tx.user_id
    })
}

pub fn calls_are_only_added(before: State, after: State, tx: Tx) -> Bool {
  after.calls.all_changes(before.calls, (_, old_call, new_call) => {
    old_call is none and new_call?.logged_by == tx.user_id and new_call?.logged_at == tx.now
  })
}

// ## Results and their calls

// A change can't log two different outcomes for one prospect, since they'd have the same time.
pub fn calls_in_time_become_results(before: State, after: State) -> Bool {
  after.calls.all_changes(before.calls, (key, _, new_call) => {
    call = new_call else return true
    dealt = after.deals.get((key.0, key.1)) else return false
    call.logged_at >= dealt.ends_at or dealt.outcome == call.outcome
  })
}

// Other rules see to it that such a call is in time, and so has the same outcome.
pub fn results_change_only_by_calls(before: State, after: State) -> Bool {
  after.deals.all_changes(before.deals, (key, old_deal, new_deal) => {
    new_deal?.outcome == old_deal?.outcome
      or after.calls.count_under(key) > before.calls.count_under(key)
  })
}

pub fn results_match_histories(before: State, after: State) -> Bool {
  after.deals.all_changes(before.deals, (key, _, _) => matches_history(after, key))
    and after.calls.all_changes(before.calls, (key, _, _) => matches_history(after, (key.0, key.1)))
}

fn matches_history(db: State, key: ProspectKey) -> Bool {
  dealt = db.deals.get(key) else return db.calls.count_under(key) == 0
  for row in db.calls.all().under(key).reversed() {
    call = row.value()
    if call.logged_at < dealt.ends_at { return dealt.outcome == call.outcome }
  }

  dealt.outcome is none
}

// ## Hand-overs

pub fn callers_change_only_by_hand_overs(before: State, after: State) -> Bool {
  after.deals.all_changes(before.deals, (key, old_deal, new_deal) => {
    was = old_deal else return true
    new_deal?.caller_id == was.caller_id
      or after.hand_overs.count_under(key) > before.hand_overs.count_under(key)
  })
}

pub fn hand_overs_are_only_added_by_leads(before: State, after: State, tx: Tx) -> Bool {
  after.hand_overs.all_changes(before.hand_overs, (_, old_row, new_row) => {
    (none, some(handed)) = (old_row, new_row) else return false
    roles.is_lead(tx.role) and handed.handed_by == tx.user_id and handed.handed_at == tx.now
  })
}

pub fn hand_overs_move_running_prospects(before: State, after: State) -> Bool {
  after.hand_overs.all_changes(before.hand_overs, (key, _, new_row) => {
    handed = new_row else return true
    was = before.deals.get((key.0, key.1)) else return false
    handed.handed_at < was.ends_at
      and handed.from_id == was.caller_id
      and handed.to_id != was.caller_id
      and after.deals.get((key.0, key.1))?.caller_id == handed.to_id
  })
}

// ## Balance
// A deal's version is final, so a caller's totals move only when they gain or lose a prospect.

fn is_balanced(db: State, campaign_id: Str, caller_id: Str) -> Bool {
  gap = db.dealt_count(campaign_id, caller_id, :a) - db.dealt_count(campaign_id, caller_id, :b)
  -1 <= gap <= 1
}

pub fn callers_are_balanced(before: State, after: State) -> Bool {
  all_who_gain_or_lose(before, after, (id, caller_id) => is_balanced(after, id, caller_id))
}

pub fn callers_stay_balanced(before: State, after: State) -> Bool {
  all_who_gain_or_lose(before, after, (id, caller_id) => {
    is_balanced(after, id, caller_id) or not is_balanced(before, id, caller_id)
  })
}

// `passes` is given a campaign's id and a caller's.
fn all_who_gain_or_lose(before: State, after: State, passes: fn(Str, Str) -> Bool) -> Bool {
  after.deals.all_changes(before.deals, (key, old_deal, new_deal) => {
    if old_deal?.caller_id == new_deal?.caller_id { return true }
    if old_deal is some(was) and not passes(key.0, was.caller_id) { return false }
    dealt = new_deal else return true
    passes(key.0, dealt.caller_id)
  })
}

// ## The do-not-call list

pub fn deals_nobody_listed(before: State, after: State) -> Bool {
  after.deals.all_changes(before.deals, (key, old_deal, _) => {
    old_deal is not none or not access.is_do_not_call(after, key)
  })
}

pub fn entries_are_kept(before: State, after: State, tx: Tx) -> Bool {
  after.do_not_call.all_changes(before.do_not_call, (_, old_entry, new_entry) => {
    entry = new_entry else return false
    was = old_entry else return entry.listed_by == tx.user_id and entry.listed_at == tx.now
    entry == Entry { ..was, lift: entry.lift }
  })
}

pub fn entries_are_lifted_by_leads(before: State, after: State, tx: Tx) -> Bool {
  after.do_not_call.all_changes(before.do_not_call, (_, old_entry, new_entry) => {
    if old_entry?.lift is not none { return false }
    lift = new_entry?.lift else return true
    roles.is_lead(tx.role) and lift.lifted_by == tx.user_id and lift.lifted_at == tx.now
  })
}

// Another rule sees to it that a caller's call is to their own prospect.
pub fn entries_come_from_leads_or_calls(before: State, after: State, tx: Tx) -> Bool {
  after.do_not_call.all_changes(before.do_not_call, (_, old_entry, new_entry) => {
    (none, some(entry)) = (old_entry, new_entry) else return true
    key = entry.prospect else return roles.is_lead(tx.role)
    after.calls.count_under(key) > before.calls.count_under(key)
  })
}

pub fn requests_are_listed(before: State, after: State) -> Bool {
  after.calls.all_changes(before.calls, (key, _, new_call) => {
    new_call?.asked_not_to_call != true or access.is_do_not_call(after, (key.0, key.1))
  })
}
