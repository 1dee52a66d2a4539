// What a lead sees of how a campaign is going. Callers can't, so they have no winner to favor.
import fields
import server/backend { Now, Staff }
import ./access
import ./account
import ./comparison { compare, Comparison, Tally }
import ./deal { Deal, Version }
import ./state { State }
import ./verdict { judge, Score, Verdict }

// The unreached figures show a caller who skips the names, or the pitch, that they don't like.
pub data CallerResults {
  key id: Text,
  name: Text,
  sides: Comparison,
  unreached_a: Int,
  unreached_b: Int,
}

pub CallerResults is fields.Fields

// `next_end` and `last_end` are the first and the last of the deadlines that are still to come.
pub data Results {
  sides: Comparison,
  verdict: Verdict,
  next_end: Moment?,
  last_end: Moment?,
  callers: List<CallerResults>,
}

export query of_campaign(staff: Staff, db: State, now: Now, id: Text) -> Results {
  spec saved = db.deals_in(id)
  claim succeeds == db.campaigns.has(id)
  claim if succeeds { result.sides.is_true_of(saved, now) }
  claim if succeeds { are_true_of(result.callers, db, saved, now) }

  // The verdict goes by the counted prospects alone.
  claim if succeeds {
    identical(
      result.verdict,
      judge(score_of(result.sides.a.counted), score_of(result.sides.b.counted)),
    )
  }

  _ = access.campaign_to_lead(db, staff, id)
  deals = fetch_deals(db, id)
  sides = compare(deals, now)
  (a, b) = (sides.a.counted, sides.b.counted)
  deadlines = deals.filter(it => not it.has_ended(now)).map(it => it.ends_at)
  Results {
    sides,
    verdict: judge(Score { yes: a.yes, total: a.total }, Score { yes: b.yes, total: b.total }),
    next_end: deadlines.min(),
    last_end: deadlines.max(),
    callers: by_caller(db, deals, now),
  }
}

spec fn score_of(tally: Tally) -> Score {
  require 0 <= tally.yes <= tally.total

  Score { yes: tally.yes, total: tally.total }
}

fn fetch_deals(db: State, id: Str) -> List<Deal> {
  claim identical(result, db.deals_in(id))

  walked = db.deals.all().under(id).to_list()

  // These two lists have the same rows, and both are in the order of their keys.
  spec saved = db.deals.entries().filter(row => row.0.0 == id)
  prove walked.strictly_sorted((a, b) => a.0 < b.0)
  prove db.deals.entries().strictly_sorted((a, b) => a.0 < b.0)
  prove saved.strictly_sorted((a, b) => a.0 < b.0)
  prove every row in walked {
    row.0.0 == id and identical(db.deals.row(row.0), some(row.1))
  }

  prove every row in walked { db.deals.entries().has(row) }
  prove every row in walked { saved.has(row) }
  prove every row in saved {
    row.0.0 == id and identical(db.deals.row(row.0), some(row.1))
  }

  prove every row in saved { walked.map(it => it.0).has(row.0) }
  prove every row in saved { walked.has(row) }
  proof same_members_sorted(walked, saved, (a, b) => a.0 < b.0)

  walked.map(row => row.1)
}

// Each caller who has a deal gets one row, under their name, which compares all of their deals and
// nobody else's.
spec fn are_true_of(callers: [CallerResults], db: State, deals: [Deal], now: Moment) -> Bool {
  callers.all_distinct(it => it.id)
    and every dealt in deals {
      any caller in callers { caller.id == dealt.caller_id }
    }
    and every caller in callers {
      hand = deals.filter(it => it.caller_id == caller.id)
      caller.sides.is_true_of(hand, now)
        and caller.name == (db.names.row(caller.id) else "")
        and caller.unreached_a == unreached_in(hand, :a)
        and caller.unreached_b == unreached_in(hand, :b)
    }
}

// Running or ended, a prospect is unreached if their result is "not reached" or they have none.
spec fn unreached_in(hand: [Deal], version: Version) -> Int {
  hand.count(it => it.version == version and it.outcome == :not_reached)
    + hand.count(it => it.version == version and it.outcome is none)
}

fn by_caller(db: State, deals: [Deal], now: Moment) -> List<CallerResults> {
  claim are_true_of(result, db, deals, now)

  hands = deals.group_by(it => it.caller_id)
  hands.map((id, hand) => CallerResults {
    id,
    name: account.name_of(db, id),
    sides: compare(hand, now),
    unreached_a: count_unreached(hand, :a),
    unreached_b: count_unreached(hand, :b),
  })
}

fn count_unreached(deals: [Deal], version: Version) -> Int {
  claim result == unreached_in(deals, version)

  deals.count(it => it.version == version and it.outcome is none | some(:not_reached))
}
