// For claims: who is left to take in a campaign. Nothing here runs.
import ./do_not_call_spec { is_do_not_call }
import ./state { ProspectKey, State }

pub spec fn is_left(db: State, key: ProspectKey) -> Bool {
  db.prospects.row(key) is not none and db.deals.row(key) is none and not is_do_not_call(db, key)
}

// Everyone on a campaign's list who is neither dealt nor held back, once each.
pub spec fn left_in(db: State, campaign_id: Str) -> [ProspectKey] {
  db.prospects.entries().map(row => row.0).filter(key => key.0 == campaign_id and is_left(db, key))
}

pub proof fn left_in_has_each_in_order(db: State, campaign_id: Str) {
  spec left = left_in(db, campaign_id)

  claim left.strictly_sorted((a, b) => a < b)
  claim every key in left { key.0 == campaign_id and is_left(db, key) }
  claim every key: ProspectKey {
    if key.0 == campaign_id and is_left(db, key) { left.has(key) }
  }

  spec keys = db.prospects.entries().map(row => row.0)
  prove db.prospects.entries().strictly_sorted((a, b) => a.0 < b.0)
  prove keys.strictly_sorted((a, b) => a < b)
  prove every key: ProspectKey {
    if db.prospects.row(key) is not none { keys.has(key) }
  }
}

pub proof fn same_are_left(one: State, other: State, campaign_id: Str) {
  require every key: ProspectKey { is_left(one, key) == is_left(other, key) }
  claim left_in(one, campaign_id) == left_in(other, campaign_id)

  left_in_has_each_in_order(one, campaign_id)
  left_in_has_each_in_order(other, campaign_id)
  same_members_sorted(left_in(one, campaign_id), left_in(other, campaign_id), (a, b) => a < b)
}
