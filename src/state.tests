// These tests break each rule on purpose. The mutations never do, so nothing else would notice if a
// rule were weakened or removed.
import ./records { Contact, Pitch, Terms }

const start = Moment.epoch()

// Spring is open, and gives prospects a week. Ann has been dealt prospect 1, with version A.
fn sample_state() -> State {
  var sample = State {}
  pitch = Pitch { title: "Hello", script: "Hello there." }
  for id in ["spring", "fall"] {
    sample.campaigns.put(id, Campaign {
      name: "Sale",
      terms: Terms { a: pitch, b: pitch },
      is_open: id == "spring",
    })

    for number in 1..=3 { sample.prospects.put((id, "{number}"), listing("Pat")) }
  }

  sample.deals.put(("spring", "1"), Deal("ann", :a, start, 7))
  sample.calls.put(("spring", "1", "first"), call_by("ann", start))
  sample
}

fn listing(name: Str) -> Private<Listing> {
  Private("1", Listing { contact: Contact { name, phone: "555 0100" } })
}

fn call_by(logged_by: Str, logged_at: Moment) -> Call {
  Call { outcome: :yes, note: Private("1", records.Note("")), logged_by, logged_at }
}

// Lee is a lead, Ada is an admin, and anyone else is a caller.
fn is_allowed(user_id: Str, now: Moment = start, make_edit: fn(edit State)) -> Bool {
  role: Role = match user_id {
    "lee" => :lead
    "ada" => :admin
    else => :caller
  }

  before = sample_state()
  var after = copy before, tx = saved_state.fake_tx(user_id, now, role.rank())
  make_edit(edit after)
  saved_state.run_rules(before, after, edit tx)
  tx.broken_rule is none
}

fn may_deal(user_id: Str, dealt: Deal, key: ProspectKey = ("spring", "2")) -> Bool {
  is_allowed(user_id, db => db.deals.put(key, dealt))
}

fn may_edit_deal(user_id: Str, now: Moment = start, change: fn(edit Deal)) -> Bool {
  is_allowed(user_id, now, db => _ = db.deals.update(("spring", "1"), row => change(edit row)))
}

fn may_edit_campaign(user_id: Str, id: Str, change: fn(edit Campaign)) -> Bool {
  is_allowed(user_id, db => _ = db.campaigns.update(id, row => change(edit row)))
}

test "only a lead can set someone else's name" {
  expect is_allowed(each("ann", "lee"), db => db.names.put("ann", "Ann"))
  expect not is_allowed("bo", db => db.names.put("ann", "Ann"))
}

test "only a lead changes a campaign or its list" {
  user_id = each("ann", "lee")
  is_lead = user_id == "lee"
  expect may_edit_campaign(user_id, "fall", row => row.is_open = true) == is_lead
  expect is_allowed(user_id, db => db.prospects.remove(("spring", "2"))) == is_lead
  expect is_allowed(user_id, db => db.prospects.put(("spring", "4"), listing("Sam"))) == is_lead
}

test "the pitches and the waiting period are fixed once anyone is dealt" {
  id = each("spring", "fall")
  is_undealt = id == "fall"
  expect may_edit_campaign("ada", id, row => row.terms.waiting_days = 3) == is_undealt
  expect may_edit_campaign("ada", id, row => row.terms.b.script = "Hi.") == is_undealt
  expect is_allowed("ada", db => db.campaigns.remove(id)) == is_undealt
  expect may_edit_campaign("ada", id, row => row.name = "Renamed")
}

test "a caller takes their own prospects, from an open campaign, and each gets the full period" {
  fair = Deal("bo", :a, start, 7)
  expect may_deal("bo", fair)
  expect not may_deal(each("ann", "ada"), fair)
  expect not may_deal("lee", Deal("lee", :a, start, 7))
  expect not may_deal("bo", fair, key: ("fall", "2"))
  expect not may_deal("bo", fair, key: ("spring", "nobody"))
  expect not may_deal("bo", Deal("bo", :a, start, each(6, 8)))
  expect not may_deal("bo", Deal { ..fair, dealt_at: start - 1h })
  expect not may_deal("bo", Deal { ..fair, outcome: :yes })
}

test "once dealt, a prospect's version, caller, deadline and details never change" {
  user_id = each("ann", "lee", "ada", "")
  expect not may_edit_deal(user_id, row => row.version = :b)
  expect not may_edit_deal(user_id, row => row.caller_id = "bo")
  expect not may_edit_deal(user_id, row => row.ends_at += 1h)
  expect not is_allowed(user_id, db => db.deals.remove(("spring", "1")))
  expect not is_allowed(user_id, db => db.prospects.remove(("spring", "1")))
  expect not is_allowed(user_id, db => db.prospects.put(("spring", "1"), listing("Sam")))
}

test "a result can't change once the time is up" {
  user_id = each("ann", "ada")
  expect may_edit_deal(user_id, start + 168h - 1ms, row => row.outcome = :yes)
  expect not may_edit_deal(user_id, start + 168h, row => row.outcome = :yes)
}

test "only a prospect's caller or a lead logs their result" {
  user_id = each("ann", "lee", "bo")
  may = user_id != "bo"
  expect may_edit_deal(user_id, row => row.outcome = :no) == may
  call = call_by(user_id, start)
  expect is_allowed(user_id, db => db.calls.put(("spring", "1", "next"), call)) == may
}

test "a call says who logged it and when, and is never edited or removed" {
  forged = each(call_by("ann", start), call_by("ada", start - 1h))
  expect not is_allowed("ada", db => db.calls.put(("spring", "1", "next"), forged))
  expect not is_allowed("ada", db => db.calls.put(("spring", "1", "first"), call_by("ada", start)))
  expect not is_allowed("ada", db => db.calls.remove(("spring", "1", "first")))
}

test "each caller's totals for the two versions differ by at most one" {
  expect may_deal("ann", Deal("ann", :b, start, 7))
  expect not may_deal("ann", Deal("ann", :a, start, 7))
  expect not is_allowed("bo", db => {
    for id in ["2", "3"] { db.deals.put(("spring", id), Deal("bo", :b, start, 7)) }
  })
}
