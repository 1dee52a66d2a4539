// These tests break each rule on purpose. The mutations never do, so nothing else would notice if a
// rule were weakened or removed. Each names the rule that has to refuse the change, so that another
// can't cover for it.
import ./records { Contact, Lift, Outcome, Phone, Pitch, Terms }

const start = Moment.epoch()

// Spring is open, and gives prospects a week. Ann has been dealt prospect 1, with version A, and
// has logged a yes. Lee has put a number that's nobody's on the do-not-call list.
fn sample_state() -> State {
  var sample = State {}
  pitch = Pitch { title: "Hello", script: "Hello there." }
  for id in ["spring", "fall"] {
    sample.campaigns.put(id, Campaign {
      name: "Sale",
      terms: Terms { a: pitch, b: pitch },
      is_open: id == "spring",
    })

    for number in 1..=3 { sample.prospects.put((id, "{number}"), listing("Pat")) }
  }

  sample.deals.put(("spring", "1"), Deal("ann", :a, start, 7).with_outcome(:yes))
  sample.calls.put(("spring", "1", "first"), call_by("ann", start))
  sample.do_not_call.put("old", entry_by("lee", start, "555 0199"))
  sample
}

fn listing(name: Str) -> Private<Listing> {
  Private("1", Listing { contact: Contact { name, phone: "555 0100" } })
}

fn call_by(logged_by: Str, logged_at: Moment, outcome: Outcome = :yes) -> Call {
  Call { outcome, note: Private("1", records.Note("")), logged_by, logged_at }
}

fn entry_by(listed_by: Str, listed_at: Moment = start, number: Phone = "(415) 555-0100") -> Entry {
  Entry { phone: Private("", number), listed_by, listed_at }
}

// Returns the first rule that the edit breaks. Lee is a lead, Ada is an admin, and anyone else is a
// caller.
fn broken_from(before: State, user_id: Str, now: Moment, make_edit: fn(edit State)) -> Text? {
  role: Role = match user_id {
    "lee" => :lead
    "ada" => :admin
    else => :caller
  }

  var after = copy before, tx = saved_state.fake_tx(user_id, now, role.rank())
  make_edit(edit after)
  saved_state.run_rules(before, after, edit tx)
  tx.broken_rule.map(it => Text("{it.text()}"))
}

fn broken_by(user_id: Str, now: Moment = start, make_edit: fn(edit State)) -> Text? {
  broken_from(sample_state(), user_id, now, make_edit)
}

fn dealing(user_id: Str, dealt: Deal, key: ProspectKey = ("spring", "2")) -> Text? {
  broken_by(user_id, db => db.deals.put(key, dealt))
}

// Deals Spring's prospect 3 to the caller of `earlier`, which has already been saved.
fn dealing_after(key: ProspectKey, earlier: Deal, now: Moment, version: Version) -> Text? {
  var before = sample_state()
  before.deals.put(key, earlier)
  dealt = Deal(earlier.caller_id, version, now, 7)
  broken_from(before, dealt.caller_id, now, db => db.deals.put(("spring", "3"), dealt))
}

fn editing_deal(user_id: Str, now: Moment = start, change: fn(edit Deal)) -> Text? {
  broken_by(user_id, now, db => _ = db.deals.update(("spring", "1"), row => change(edit row)))
}

// Adds a call to prospect 1's history, and saves `kept` as their result.
fn logging(user_id: Str, now: Moment = start, said: Outcome = :no, kept: Outcome? = :no) -> Text? {
  broken_by(user_id, now, db => {
    db.calls.put(("spring", "1", "next"), call_by(user_id, now, said))
    _ = db.deals.update(("spring", "1"), row => row.outcome = kept)
  })
}

fn editing_campaign(user_id: Str, id: Str, change: fn(edit Campaign)) -> Text? {
  broken_by(user_id, db => _ = db.campaigns.update(id, row => change(edit row)))
}

fn only_if(is_broken: Bool, rule: Str) -> Text? {
  if is_broken { rule } else { none }
}

test "only a lead can set someone else's name" {
  expect broken_by(each("ann", "lee"), db => db.names.put("ann", "Ann")) is none
  expect broken_by("bo", db => db.names.put("ann", "Ann"))
    == "only a lead can set someone else's name"
}

test "only a lead changes a campaign or its list" {
  user_id = each("ann", "lee")
  rule = only_if(user_id != "lee", "only a lead changes a campaign or its list")
  expect editing_campaign(user_id, "fall", row => row.is_open = true) == rule
  expect broken_by(user_id, db => db.prospects.remove(("spring", "2"))) == rule
  expect broken_by(user_id, db => db.prospects.put(("spring", "4"), listing("Sam"))) == rule
}

test "the pitches and the waiting period are fixed once anyone is dealt" {
  id = each("spring", "fall")
  rule =
    only_if(id == "spring", "the pitches and the waiting period are fixed once anyone is dealt")
  expect editing_campaign("ada", id, row => row.terms.waiting_days = 3) == rule
  expect editing_campaign("ada", id, row => row.terms.b.script = "Hi.") == rule
  expect broken_by("ada", db => db.campaigns.remove(id)) == rule
  expect editing_campaign("ada", id, row => row.name = "Renamed") is none
}

test "a caller takes their own prospects, from an open campaign, and each gets the full period" {
  rule = "a caller takes their own prospects, from an open campaign, and each gets the full period"
  fair = Deal("bo", :a, start, 7)
  expect dealing("bo", fair) is none
  expect dealing(each("ann", "ada"), fair) == rule
  expect dealing("lee", Deal("lee", :a, start, 7)) == rule
  expect dealing("bo", fair, key: ("fall", "2")) == rule
  expect dealing("bo", fair, key: ("spring", "nobody")) == rule
  expect dealing("bo", Deal("bo", :a, start, each(6, 8))) == rule
  expect dealing("bo", deal.forged(fair, dealt_at: start - 1h)) == rule
  expect dealing("bo", fair.with_outcome(:yes)) == rule
}

test "a caller can't take a prospect while another is running with no result" {
  rule = "no take or hand-over gives a caller a second running prospect with no result"
  expect dealing_after(("spring", "2"), Deal("bo", :a, start, 7), start + 168h - 1ms, :b) == rule
  expect dealing_after(("spring", "2"), Deal("bo", :a, start, 7), start + 168h, :b) is none
  expect dealing_after(("fall", "2"), Deal("bo", :a, start, 7), start, :b) is none
  two_at_once = broken_by("bo", db => {
    db.deals.put(("spring", "2"), Deal("bo", :a, start, 7))
    db.deals.put(("spring", "3"), Deal("bo", :b, start, 7))
  })

  expect two_at_once == rule
}

test "once dealt, a prospect's version, deadline and details never change" {
  rule = "once dealt, a prospect's version, deadline and details never change"
  user_id = each("ann", "lee", "ada", "")
  expect editing_deal(user_id, row => row = deal.forged(row, version: :b)) == rule
  expect editing_deal(user_id, row => row = deal.forged(row, ends_at: row.ends_at + 1h)) == rule
  expect broken_by(user_id, db => db.deals.remove(("spring", "1"))) == rule

  // An earlier rule stops anyone else from touching the list at all.
  list_rule = if user_id is "lee" | "ada" {
    rule
  } else {
    "only a lead changes a campaign or its list"
  }

  expect broken_by(user_id, db => db.prospects.remove(("spring", "1"))) == list_rule
  expect broken_by(user_id, db => db.prospects.put(("spring", "1"), listing("Sam"))) == list_rule
}

test "a result can't change once the time is up" {
  user_id = each("ann", "ada")
  expect logging(user_id, start + 168h - 1ms) is none
  expect logging(user_id, start + 168h) == "a result can't change once the time is up"
}

test "only a prospect's caller or a lead logs their result" {
  user_id = each("ann", "lee", "bo")
  rule = only_if(user_id == "bo", "only a prospect's caller or a lead logs their result")
  expect logging(user_id) == rule
  if user_id == "bo" {
    expect editing_deal(user_id, row => row.outcome = :no) == rule
  }

  call = call_by(user_id, start)
  expect broken_by(user_id, db => db.calls.put(("spring", "1", "next"), call)) == rule
}

test "a call says who logged it and when, and is never edited or removed" {
  rule = "a call says who logged it and when, and is never edited or removed"
  forged = each(call_by("ann", start), call_by("ada", start - 1h))
  expect broken_by("ada", db => db.calls.put(("spring", "1", "next"), forged)) == rule
  expect broken_by("ada", db => db.calls.put(("spring", "1", "first"), call_by("ada", start)))
    == rule
  expect broken_by("ada", db => db.calls.remove(("spring", "1", "first"))) == rule
}

test "a call is to a dealt prospect, and becomes their result if it's in time" {
  rule = "a call is to a dealt prospect, and becomes their result if it's in time"
  (user_id, last_moment) = (each("ann", "ada"), start + 168h - 1ms)
  expect logging(user_id, last_moment, said: :no, kept: :no) is none
  expect logging(user_id, last_moment, said: :no, kept: :yes) == rule
  expect logging(user_id, last_moment, said: :no, kept: :undecided) == rule
  expect logging(user_id, last_moment, said: :no, kept: none) == rule
  expect logging(user_id, start + 168h, said: :no, kept: :yes) is none
  expect broken_by("ada", db => db.calls.put(("spring", "2", "first"), call_by("ada", start)))
    == rule
}

test "a result changes only when a call is logged" {
  rule = "a result changes only when a call is logged"
  user_id = each("ann", "ada")
  expect editing_deal(user_id, row => row.outcome = :no) == rule
  expect editing_deal(user_id, row => row.outcome = none) == rule
}

test "a result is that of the history's last call in time" {
  slipped_in_first = broken_by("ann", db => {
    db.calls.put(("spring", "1", "earlier"), call_by("ann", start, :no))
    _ = db.deals.update(("spring", "1"), row => row.outcome = :no)
  })

  expect slipped_in_first == "a result is that of the history's last call in time"
}

test "each caller's totals for the two versions differ by at most one" {
  rule = "no deal or hand-over takes a caller out of balance"
  expect dealing("ann", Deal("ann", :b, start, 7)) is none
  expect dealing("ann", Deal("ann", :a, start, 7)) == rule
  both_b = broken_by("bo", db => {
    for id in ["2", "3"] { db.deals.put(("spring", id), Deal("bo", :b, start, 7)) }
  })

  expect both_b == rule
}

test "rows that were saved out of balance are refused too" {
  expect dealing_after(("spring", "2"), Deal("ann", :a, start, 7), start + 168h, :a)
    == "each caller's totals for the two versions differ by at most one"
}

// ## Hand-overs

const lees_hand_over = HandOver { from_id: "ann", to_id: "bo", handed_by: "lee", handed_at: start }

// Gives one of Spring's prospects to Bo, and saves this as the reason.
fn give_to_bo(edit db: State, prospect_id: Str, handed: HandOver = lees_hand_over) {
  _ = db.deals.update(("spring", prospect_id), row => row = row.with_caller("bo"))
  db.hand_overs.put(("spring", prospect_id, "next"), handed)
}

fn handing_to_bo(user_id: Str, handed: HandOver, now: Moment = start) -> Text? {
  broken_by(user_id, now, db => give_to_bo(edit db, "1", handed))
}

test "a prospect's caller changes only by a hand-over" {
  expect handing_to_bo("lee", lees_hand_over) is none
  user_id = each("ann", "lee", "ada", "")
  expect editing_deal(user_id, row => row = deal.forged(row, caller_id: "bo"))
    == "a prospect's caller changes only by a hand-over"
}

test "a hand-over says which lead made it and when, and is never edited or removed" {
  rule = "a hand-over says which lead made it and when, and is never edited or removed"
  user_id = each("ann", "bo", "", "ada")
  expect handing_to_bo(user_id, HandOver { ..lees_hand_over, handed_by: user_id })
    == only_if(user_id != "ada", rule)
  expect handing_to_bo("ada", lees_hand_over) == rule
  expect handing_to_bo("lee", lees_hand_over, start + 1h) == rule

  var handed = sample_state()
  give_to_bo(edit handed, "1")
  key = ("spring", "1", "next")
  adas = HandOver { ..lees_hand_over, handed_by: "ada" }
  expect broken_from(handed, "ada", start, db => db.hand_overs.put(key, adas)) == rule
  expect broken_from(handed, "ada", start, db => db.hand_overs.remove(key)) == rule
}

test "a hand-over moves a running prospect from their caller to another" {
  rule = "a hand-over moves a running prospect from their caller to another"
  now = start + each(168h - 1ms, 168h)
  expect handing_to_bo("lee", HandOver { ..lees_hand_over, handed_at: now }, now)
    == only_if(now == start + 168h, rule)
  expect handing_to_bo("lee", HandOver { ..lees_hand_over, from_id: "cy" }) == rule
  expect handing_to_bo("lee", HandOver { ..lees_hand_over, to_id: "cy" }) == rule
  expect broken_by("lee", db => give_to_bo(edit db, "2")) == rule
  unmoved = HandOver { ..lees_hand_over, to_id: each("ann", "bo") }
  expect broken_by("lee", db => db.hand_overs.put(("spring", "1", "next"), unmoved)) == rule
}

test "a hand-over takes neither of its callers out of balance" {
  rule = "no deal or hand-over takes a caller out of balance"
  version = each(Version.a, Version.b)
  var bo_has_one = sample_state()
  bo_has_one.deals.put(("spring", "2"), Deal("bo", version, start, 7))
  expect broken_from(bo_has_one, "lee", start, db => give_to_bo(edit db, "1"))
    == only_if(version is :a, rule)

  // Ann would be left with two of B.
  var ann_has_three = sample_state()
  for id in ["2", "3"] {
    ann_has_three.deals.put(("spring", id), Deal("ann", :b, start, 7))
  }

  expect broken_from(ann_has_three, "lee", start, db => give_to_bo(edit db, "1")) == rule
}

// Prospects 2 and 3 have no result, and 3's time ends a day before 2's.
fn with_two_owed(second_caller: Str, third_caller: Str) -> State {
  var db = sample_state()
  db.deals.put(("spring", "2"), Deal(second_caller, :b, start, 7))
  db.deals.put(("spring", "3"), Deal(third_caller, :a, start, 6))
  db
}

test "a hand-over gives nobody a second running prospect with no result" {
  rule = "no take or hand-over gives a caller a second running prospect with no result"
  now = start + each(144h - 1ms, 144h)
  handed = HandOver { ..lees_hand_over, from_id: "cy", handed_at: now }
  expect broken_from(with_two_owed("cy", "bo"), "lee", now, db => give_to_bo(edit db, "2", handed))
    == only_if(now < start + 144h, rule)

  both_at_once = broken_from(with_two_owed("cy", "cy"), "lee", start, db => {
    for id in ["2", "3"] {
      give_to_bo(edit db, id, HandOver { ..handed, handed_at: start })
    }
  })

  expect both_at_once == rule
}

test "a caller who was saved with two running prospects with no result can log either" {
  id = each("2", "3")
  expect broken_from(with_two_owed("bo", "bo"), "bo", start, db => {
    db.calls.put(("spring", id, "first"), call_by("bo", start))
    _ = db.deals.update(("spring", id), row => row.outcome = :yes)
  }) is none
}

// ## The do-not-call list

fn adding_entry(user_id: Str, entry: Entry) -> Text? {
  broken_by(user_id, db => db.do_not_call.put("new", entry))
}

fn editing_entry(user_id: Str, change: fn(edit Entry)) -> Text? {
  broken_by(user_id, db => _ = db.do_not_call.update("old", row => change(edit row)))
}

test "nobody is dealt while their number is on the do-not-call list" {
  is_lifted = each(false, true)
  var before = sample_state()
  before.do_not_call.put("new", Entry {
    ..entry_by("lee"),
    lift: if is_lifted { lift_by("lee") } else { none },
  })

  expect broken_from(
    before,
    "bo",
    start,
    db => db.deals.put(("spring", "2"), Deal("bo", :a, start, 7)),
  ) == only_if(not is_lifted, "nobody is dealt while their number is on the do-not-call list")
}

test "a do-not-call entry says who listed it and when, and is never erased" {
  rule = "a do-not-call entry says who listed it and when, and is never erased"
  expect adding_entry("ada", entry_by("ada")) is none
  expect adding_entry("ada", each(entry_by("lee"), entry_by("ada", start - 1h))) == rule
  expect editing_entry("ada", row => row.listed_by = "ada") == rule
  expect editing_entry("lee", row => row.phone = entry_by("lee").phone) == rule
  expect broken_by("ada", db => db.do_not_call.remove("old")) == rule
}

fn anns_entry(prospect_id: Text, number: Phone = "555 0100") -> Entry {
  Entry { ..entry_by("ann", start, number), prospect: ("spring", prospect_id) }
}

// Has Ann log that prospect 1 asked not to be called, and save this entry with the call.
fn requesting(entry: Entry?) -> Text? {
  broken_by("ann", db => {
    db.calls.put(("spring", "1", "next"), Call { ..call_by("ann", start), asked_not_to_call: true })
    if entry is some(it) { db.do_not_call.put("new", it) }
  })
}

test "only a lead lists a number without a call" {
  rule = "only a lead lists a number without a call"
  expect adding_entry("ann", each(entry_by("ann"), anns_entry("1"))) == rule
  expect requesting(anns_entry("2")) == rule
}

test "a request not to be called is only saved with its number listed" {
  rule = "a request not to be called is only saved with its number listed"
  expect requesting(anns_entry("1")) is none
  expect requesting(none) == rule
  expect requesting(anns_entry("1", "555 0101")) == rule
}

fn lift_by(lifted_by: Str, lifted_at: Moment = start) -> Lift {
  Lift { reason: Private("", records.Reason("A typo")), lifted_by, lifted_at }
}

test "only a lead lifts an entry, just once, and the lift says who and when" {
  rule = "only a lead lifts an entry, just once, and the lift says who and when"
  expect editing_entry("ada", row => row.lift = lift_by("ada")) is none
  expect editing_entry("ann", row => row.lift = lift_by("ann")) == rule
  forged = each(lift_by("lee"), lift_by("ada", start - 1h))
  expect editing_entry("ada", row => row.lift = forged) == rule

  var lifted = sample_state()
  _ = lifted.do_not_call.update("old", row => row.lift = lift_by("lee"))
  second: Lift? = each(none, some(lift_by("ada")))
  expect broken_from(lifted, "ada", start, db => {
    _ = db.do_not_call.update("old", row => row.lift = second)
  }) == rule
}
