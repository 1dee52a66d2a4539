// A deal gives one prospect to one caller, with one version of the pitch, and starts their clock.
import server/store
import ./records { Outcome, WaitingDays }

pub type Version = a | b

// Other modules can't build one field by field, so main.stet's claim about `Deal.new` covers them.
pub type Deal {
  pub readonly caller_id: Text,  // Whoever took them, until they're handed over.
  pub readonly version: Version,
  pub readonly dealt_at: Moment,
  pub readonly ends_at: Moment,

  // That of the last call that was logged before `ends_at`, if there was one.
  pub outcome: Outcome? = none,
}

pub Deal is store.Row

pub fn Deal.new(caller_id: Str, version: Version, now: Moment, waiting_days: WaitingDays) -> Deal {
  Deal { caller_id, version, dealt_at: now, ends_at: now + 24h * waiting_days }
}

pub fn Deal.with_outcome(self, outcome: Outcome?) -> Deal { Deal { ..self, outcome } }

pub fn Deal.with_caller(self, caller_id: Str) -> Deal {
  // A hand-over and the rules both call this, so only this claim would notice it changing more.
  claim result.caller_id == caller_id
  claim (result.version, result.dealt_at, result.ends_at, result.outcome)
    == (@version, @dealt_at, @ends_at, @outcome)

  Deal { ..self, caller_id }
}

// For claims: two deals differ in nothing but their callers just when this makes them equal.
pub spec fn Deal.without_caller(self) -> Deal { @with_caller("") }

pub fn Deal.has_ended(self, now: Moment) -> Bool { now >= @ends_at }

// Chooses the version for a caller who now has `dealt_a` of A and `dealt_b` of B.
pub fn next_version(dealt_a: Int, dealt_b: Int, coin: Version) -> Version {
  // Neither version is favored, so neither tends to get a caller's first call or their odd one.
  claim if dealt_a == dealt_b { result == coin }

  // The version that's ahead never gets further ahead.
  claim if result is :a { dealt_a <= dealt_b } else { dealt_b <= dealt_a }

  if dealt_a == dealt_b { return coin }
  if dealt_a < dealt_b { :a } else { :b }
}
