// A caller *owes* a result for each of their running prospects who has none, and may owe only one
// in a campaign. With several, they could ring just those that they liked the look of.
//
// So desk.stet refuses a take while they owe any, and hand_overs.stet refuses to leave them owing
// two. `rules.nobody_comes_to_owe_two` holds every saved change to that, and `valid.never_owed_two`
// is what follows for all the deals. Those two check this code, so they mustn't call it.
import ./state { State }
import ./valid

pub fn count(db: State, campaign_id: Str, caller_id: Str, now: Moment) -> Size {
  claim (result > 0) == valid.owes_any(db, campaign_id, caller_id, now)
  claim (result <= 1) == valid.owes_at_most_one(db, campaign_id, caller_id, now)

  own_deals = db.deals.all_with_key(it => it.caller, (campaign_id, caller_id)).to_list()
  owed = own_deals.filter(((_, dealt)) => dealt.outcome is none and not dealt.has_ended(now))
  proof valid.count_of_owed(db, campaign_id, caller_id, now, owed)
  owed.size
}
