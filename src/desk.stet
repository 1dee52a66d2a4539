// Where a caller takes prospects, and finds the ones that they've taken.
import calls
import server/backend { After, Now, Tx, User }
import ./access
import ./deal { Deal, Version }
import ./prospects { Prospect }
import ./state { State }
import ./valid

// `prospects` has the latest first. `obstacle` says why they can't take another, if they can't.
pub data Desk { prospects: List<Prospect>, obstacle: Text? }

export query mine(user: User, db: State, now: Now, id: Text) -> Desk {
  _ = access.campaign_to_call(db, user, id)
  latest_first = access.deals(db, user, id).sorted_by(((_, dealt)) => dealt.dealt_at).reversed()
  Desk {
    prospects: latest_first.map(((key, _)) => prospects.describe(db, user, now, key)),
    obstacle: obstacle(db, user, now, id),
  }
}

fn obstacle(db: State, user: User, now: Moment, id: Str) -> Text? {
  if db.campaigns.get(id)?.is_open != true {
    return "Your lead has stopped dealing. You can still log results."
  }

  // Otherwise a caller could take a handful, and call only those that they liked the look of.
  own_deals = access.deals(db, user, id)
  if own_deals.any(((_, dealt)) => dealt.outcome is none and not dealt.has_ended(now)) {
    return "Log a result for your latest prospect before you take another."
  }

  if db.deals.count_under(id) >= db.prospects.count_under(id) {
    return "There's nobody left to take."
  }

  none
}

// Returns the prospect's id. The caller has no say in who that is, or in which version they get.
export mutation take_next(_: User, id: Text) -> After<Draw, Text> {
  coin: Version = if Random.below(2) == 0 { :a } else { :b }
  After(Draw { campaign_id: id, ticket: Random.below(1 << 50), coin })
}

// A transaction can't ask for random numbers, so it's handed them. The ticket's range is so much
// larger than any list that its remainder is as good as even.
data Draw { campaign_id: Text, ticket: Size, coin: Version }

Draw is backend.Change {
  fn save(self, user: User, edit db: State, edit tx: Tx) -> Text {
    claim if succeeds and valid.is_balanced(old db) { valid.is_balanced(db) }

    id = @campaign_id
    campaign = access.campaign_to_call(db, user, id)
    if obstacle(db, user, tx.now, id) is some(reason) { fail calls.invalid(reason) }

    prospect_id = draw_prospect(db, id, @ticket)
    version = deal.next_version(
      db.dealt_count(id, tx.user_id, :a),
      db.dealt_count(id, tx.user_id, :b),
      @coin,
    )
    db.deals.insert(
      (id, prospect_id),
      Deal(tx.user_id, version, tx.now, campaign.terms.waiting_days),
    )
    proof valid.a_deal_adds_one(old db, db, (id, prospect_id), tx.user_id, :a)
    proof valid.a_deal_adds_one(old db, db, (id, prospect_id), tx.user_id, :b)
    proof valid.balance_is_kept(old db, db)
    prospect_id
  }
}

// At least one prospect has to be left, which `obstacle` has checked.
fn draw_prospect(db: State, campaign_id: Str, ticket: Size) -> Text {
  claim db.prospects.has((campaign_id, result)) and not db.deals.has((campaign_id, result))

  untaken = db.prospects.keys_in(:under(campaign_id)).filter(key => not db.deals.has(key))
  untaken[ticket % untaken.size].1
}
