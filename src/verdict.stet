// Whether the gap between the two success rates is more than chance would explain.
import ./deal { Version }

// With fewer counted prospects than this for either version, a range would look surer than it is.
const least_counted = 20

// This many standard deviations cover 95% of a normal distribution.
const z = 1.959964

pub data Score { yes: Int, total: Int } where 0 <= yes <= total

// B's success rate less A's, with its 95% confidence interval. Each is from -1 to 1.
pub data Gap { low: F64, seen: F64, high: F64 }

pub type Verdict = too_few(needed: Int) | unclear(gap: Gap) | ahead(version: Version, gap: Gap)

pub fn judge(a: Score, b: Score) -> Verdict {
  if min(a.total, b.total) < least_counted { return :too_few(least_counted) }
  gap = gap_between(a, b)
  if gap.low > 0.0 { return :ahead(:b, gap) }
  if gap.high < 0.0 { return :ahead(:a, gap) }
  :unclear(gap)
}

// This is method 10 in Newcombe's "Interval estimation for the difference between independent
// proportions" (1998), which holds up when yeses are rare, as they are in cold calling.
fn gap_between(a: Score, b: Score) -> Gap {
  ((a_below, a_above), (b_below, b_above)) = (a.margins(), b.margins())
  seen = b.rate() - a.rate()
  Gap { low: seen - b_below.hypot(a_above), seen, high: seen + b_above.hypot(a_below) }
}

fn Score.rate(self) -> F64 { F64(@yes) / F64(@total) }

// How far Wilson's score interval reaches below the rate, and above it.
fn Score.margins(self) -> (F64, F64) {
  (yes, total) = (F64(@yes), F64(@total))
  middle = (yes + z * z / 2.0) / (total + z * z)
  reach = z * (yes * (total - yes) / total + z * z / 4.0).sqrt() / (total + z * z)
  (@rate() - (middle - reach), middle + reach - @rate())
}
