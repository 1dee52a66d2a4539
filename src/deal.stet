// A deal gives one prospect to one caller, with one version of the pitch, and starts their clock.
import ./records { Outcome, WaitingDays }

pub type Version = a | b

// `outcome` is that of the last call that was logged before `ends_at`, if there was one.
pub data Deal {
  caller_id: Text,
  version: Version,
  dealt_at: Moment,
  ends_at: Moment,
  outcome: Outcome? = none,
}

pub fn Deal.new(caller_id: Str, version: Version, now: Moment, waiting_days: WaitingDays) -> Deal {
  Deal { caller_id, version, dealt_at: now, ends_at: now + 24h * waiting_days }
}

pub fn Deal.has_ended(self, now: Moment) -> Bool { now >= @ends_at }

// Chooses the version for a caller who has been dealt `dealt_a` of A and `dealt_b` of B so far.
pub fn next_version(dealt_a: Int, dealt_b: Int, coin: Version) -> Version {
  // Neither version is favored, so neither tends to get a caller's first call or their odd one.
  claim if dealt_a == dealt_b { result == coin }

  // The version that's ahead never gets further ahead.
  claim if result is :a { dealt_a <= dealt_b } else { dealt_b <= dealt_a }

  if dealt_a == dealt_b { return coin }
  if dealt_a < dealt_b { :a } else { :b }
}
