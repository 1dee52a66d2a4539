// Counts the results of each version, keeping apart the prospects whose time is still running.
import ./deal { Deal, Version }
import ./list_lemmas

pub data Tally { total: Int, yes: Int, no: Int, undecided: Int, not_reached: Int, not_called: Int }

pub data Side { counted: Tally, running: Tally }
pub data Comparison { a: Side, b: Side }

pub fn compare(deals: [Deal], now: Moment) -> Comparison {
  claim result.is_true_of(deals, now)

  Comparison { a: side(deals, :a, now), b: side(deals, :b, now) }
}

fn side(deals: [Deal], version: Version, now: Moment) -> Side {
  Side {
    counted: tally(deals.filter(it => it.version == version and it.has_ended(now))),
    running: tally(deals.filter(it => it.version == version and not it.has_ended(now))),
  }
}

fn tally(deals: [Deal]) -> Tally {
  // Nobody drops out of a total, such as by never being called.
  claim result.total
    == result.yes + result.no + result.undecided + result.not_reached + result.not_called

  Tally {
    total: deals.size,
    yes: deals.count(it => it.outcome == :yes),
    no: deals.count(it => it.outcome == :no),
    undecided: deals.count(it => it.outcome == :undecided),
    not_reached: deals.count(it => it.outcome == :not_reached),
    not_called: deals.count(it => it.outcome is none),
  }
}

// ## What the figures have to be

pub spec fn Comparison.is_true_of(self, deals: [Deal], now: Moment) -> Bool {
  opaque
  is_fair(@a, deals, :a, now) and is_fair(@b, deals, :b, now)
}

// Everyone whose time has ended is counted, whatever they said, and nobody else is.
spec fn is_fair(shown: Side, deals: [Deal], version: Version, now: Moment) -> Bool {
  is_tally_of(shown.counted, deals.filter(it => it.version == version and it.ends_at <= now))
    and is_tally_of(shown.running, deals.filter(it => it.version == version and now < it.ends_at))
}

spec fn is_tally_of(shown: Tally, deals: [Deal]) -> Bool {
  shown.total == deals.size
    and shown.yes == deals.count(it => it.outcome == :yes)
    and shown.no == deals.count(it => it.outcome == :no)
    and shown.undecided == deals.count(it => it.outcome == :undecided)
    and shown.not_reached == deals.count(it => it.outcome == :not_reached)
    and shown.not_called == deals.count(it => it.outcome is none)
}

// A pitch mustn't look better just because its answers come sooner.
pub proof fn an_early_answer_changes_nothing(
  deals: [Deal],
  with_one_more: [Deal],
  early: Deal,
  now: Moment,
) {
  require with_one_more == deals + [early] and now < early.ends_at
  claim compare(with_one_more, now).a.counted == compare(deals, now).a.counted
  claim compare(with_one_more, now).b.counted == compare(deals, now).b.counted
}

// ## Who calls a prospect makes no difference to any figure

// So two lists of deals that differ only in their callers, as a hand-over leaves them, count alike.
pub proof fn callers_change_nothing(shown: Comparison, deals: [Deal], others: [Deal], now: Moment) {
  require deals.map(it => it.without_caller()) == others.map(it => it.without_caller())
  claim shown.is_true_of(deals, now) == shown.is_true_of(others, now)

  side_ignores_callers(shown.a, deals, :a, now)
  side_ignores_callers(shown.b, deals, :b, now)
  side_ignores_callers(shown.a, others, :a, now)
  side_ignores_callers(shown.b, others, :b, now)
}

proof fn side_ignores_callers(shown: Side, deals: [Deal], version: Version, now: Moment) {
  claim is_fair(shown, deals, version, now)
    == is_fair(shown, deals.map(it => it.without_caller()), version, now)

  list_lemmas.filter_of_map(
    deals,
    it => it.without_caller(),
    it => it.version == version and it.ends_at <= now,
  )
  list_lemmas.filter_of_map(
    deals,
    it => it.without_caller(),
    it => it.version == version and now < it.ends_at,
  )
  tally_ignores_callers(
    shown.counted,
    deals.filter(it => it.version == version and it.ends_at <= now),
  )
  tally_ignores_callers(
    shown.running,
    deals.filter(it => it.version == version and now < it.ends_at),
  )
}

proof fn tally_ignores_callers(shown: Tally, deals: [Deal]) {
  claim is_tally_of(shown, deals) == is_tally_of(shown, deals.map(it => it.without_caller()))
}
