// What a lead sees of how a campaign is going. Callers can't, so they have no winner to favor.
import fields
import server/backend { Now, Staff }
import ./access
import ./account
import ./comparison { compare, Comparison }
import ./deal { Deal }
import ./state { State }
import ./verdict { judge, Score, Verdict }

pub data CallerResults { key id: Text, name: Text, sides: Comparison }

pub CallerResults is fields.Fields

// `next_end` and `last_end` are the first and the last of the deadlines that are still to come.
pub data Results {
  sides: Comparison,
  verdict: Verdict,
  next_end: Moment?,
  last_end: Moment?,
  callers: List<CallerResults>,
}

export query of_campaign(staff: Staff, db: State, now: Now, id: Text) -> Results {
  _ = access.campaign_to_lead(db, staff, id)
  deals = db.deals.all().under(id).values()
  sides = compare(deals, now)
  (a, b) = (sides.a.counted, sides.b.counted)
  deadlines = deals.filter(it => not it.has_ended(now)).map(it => it.ends_at)
  Results {
    sides,
    verdict: judge(Score { yes: a.yes, total: a.total }, Score { yes: b.yes, total: b.total }),
    next_end: deadlines.min(),
    last_end: deadlines.max(),
    callers: by_caller(db, deals, now),
  }
}

fn by_caller(db: State, deals: [Deal], now: Moment) -> List<CallerResults> {
  var hands = Map<Text, List<Deal>>()
  for dealt in deals { hands.get_or_insert(dealt.caller_id, []).push(dealt) }
  hands.map((id, hand) => CallerResults {
    id,
    name: account.name_of(db, id),
    sides: compare(hand, now),
  })
}
