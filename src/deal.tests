// Changes what no other module can, so that a test can see the rules refuse it.
pub fn forged(
  real: Deal,
  caller_id: Text? = none,
  version: Version? = none,
  dealt_at: Moment? = none,
  ends_at: Moment? = none,
) -> Deal {
  Deal {
    caller_id: caller_id else real.caller_id,
    version: version else real.version,
    dealt_at: dealt_at else real.dealt_at,
    ends_at: ends_at else real.ends_at,
    outcome: real.outcome,
  }
}
