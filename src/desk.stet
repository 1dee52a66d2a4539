// Where a caller takes prospects, and finds their own, whether they took them or were handed them.
import calls
import server/backend { After, Now, Tx, User }
import ./access
import ./deal { Deal, Version }
import ./do_not_call_spec
import ./owed
import ./prospects { Prospect }
import ./prospects_spec
import ./state { ProspectKey, State }
import ./valid

// `prospects` has the latest deal first. `obstacle` is why they can't take another, if they can't.
pub data Desk { prospects: List<Prospect>, obstacle: Text? }

export query mine(user: User, db: State, now: Now, id: Text) -> Desk {
  // Once the campaign is found, a refusal can say nothing about a prospect.
  claim if fails refusal and access.campaign_to_call(db, user, id) succeeds {
    refusal is calls.CallError(told) and identical(told, access.not_yours())
  }

  _ = access.campaign_to_call(db, user, id)
  latest_first = access.deals(db, user, id).sorted_by(((_, dealt)) => dealt.dealt_at).reversed()
  Desk {
    prospects: latest_first.map(((key, _)) => prospects.describe(db, user, now, key)),
    obstacle: obstacle(db, user, now, id),
  }
}

fn obstacle(db: State, user: User, now: Moment, id: Str) -> Text? {
  if db.campaigns.get(id)?.is_open != true {
    return "Your lead has stopped dealing. You can still log results."
  }

  if owed.count(db, id, user.id, now) > 0 {
    return "Log a result for your latest prospect before you take another."
  }

  if not prospects.is_anyone_left(db, id) { return "There's nobody left to take." }

  none
}

// Returns the prospect's id. The caller has no say in who that is, or in which version they get.
export mutation take_next(_: User, id: Text) -> After<Draw, Text> {
  // Every take gets one toss and one ticket, and passes both on untouched.
  claim if succeeds {
    Random.below.calls.size == 2
      and result.value.campaign_id == id
      and any Random.below(sides) returned toss { sides == 2 and Int(result.value.coin) == toss }
      and any Random.below(range) returned ticket {
        range == 1 << 50 and result.value.ticket == ticket
      }
  }

  coin: Version = if Random.below(2) == 0 { :a } else { :b }
  After(Draw { campaign_id: id, ticket: Random.below(1 << 50), coin })
}

// A transaction can't ask for random numbers, so it's handed them. The ticket's range is so much
// larger than any list that its remainder is as good as even.
data Draw { campaign_id: Text, ticket: Size, coin: Version }

Draw is backend.Change {
  fn save(self, user: User, edit db: State, edit tx: Tx) -> Text {
    // The ticket alone picks the name, and the coin picks the version if the totals are level.
    claim if succeeds {
      is_drawn_by(@ticket, prospects_spec.left_in(old db, @campaign_id), result)
    }

    claim if succeeds
        and (old db).dealt_to(@campaign_id, tx.user_id, :a).size()
          == (old db).dealt_to(@campaign_id, tx.user_id, :b).size() {
      db.deals.row((@campaign_id, result))?.version == @coin
    }

    // That prospect is dealt to this caller, and nobody else is dealt.
    claim if succeeds {
      db.deals.row((@campaign_id, result))?.caller_id == tx.user_id
        and db.deals.differs_only_at((old db).deals, (@campaign_id, result))
    }

    // Nobody who has asked not to be called is dealt.
    claim if succeeds {
      not do_not_call_spec.is_do_not_call(db, (@campaign_id, result))
    }

    claim succeeds == may_take(old db, user, tx.now, @campaign_id)
    claim if succeeds and valid.is_balanced(old db) { valid.is_balanced(db) }

    id = @campaign_id
    campaign = access.campaign_to_call(db, user, id)
    if obstacle(db, user, tx.now, id) is some(reason) { fail calls.invalid(reason) }

    prospect_id = draw_prospect(db, id, @ticket)
    version = deal.next_version(
      db.dealt_count(id, tx.user_id, :a),
      db.dealt_count(id, tx.user_id, :b),
      @coin,
    )
    db.deals.insert(
      (id, prospect_id),
      Deal(tx.user_id, version, tx.now, campaign.terms.waiting_days),
    )
    proof valid.a_deal_adds_one(old db, db, (id, prospect_id), tx.user_id, :a)
    proof valid.a_deal_adds_one(old db, db, (id, prospect_id), tx.user_id, :b)
    proof valid.balance_is_kept(old db, db)
    prospect_id
  }
}

// They're a caller, the campaign is open, someone is left, and they owe no result.
spec fn may_take(db: State, user: User, now: Moment, id: Text) -> Bool {
  user.role < 1
    and db.campaigns.row(id)?.is_open == true
    and any key: ProspectKey { key.0 == id and prospects_spec.is_left(db, key) }
    and not valid.owes_any(db, id, user.id, now)
}

// Each who is left has one of the ticket's possible remainders, and so the same chance.
spec fn is_drawn_by(ticket: Size, untaken: [ProspectKey], prospect_id: Str) -> Bool {
  untaken.size > 0 and prospect_id == untaken[ticket % untaken.size].1
}

// At least one prospect has to be left, which `obstacle` has checked.
fn draw_prospect(db: State, campaign_id: Str, ticket: Size) -> Text {
  claim db.prospects.has((campaign_id, result)) and not db.deals.has((campaign_id, result))
  claim is_drawn_by(ticket, prospects_spec.left_in(db, campaign_id), result)

  untaken = prospects.left_to_take(db, campaign_id)
  untaken[ticket % untaken.size].1
}
