import calls { Seen }
import test_tabs { css }
import server/scenarios { TestClient, becomes_true, kill, start, wait }
import ./account { joined }
import ./call_log { log_as }
import ./desk { called_by, open_campaign, opened, taken_by }
import ./hand_overs { hand_over_as }
import ./main { play }
import ./people { id_of, invited }
import ./records { Outcome }
import ./campaigns { spring }
import ./comparison { Side }
import ./deal { Version }
import ./do_not_call { pasted }
import ./prospects { numbered }

// Has a caller take a prospect for each outcome, and log the next one for whichever version comes.
fn make_calls(caller: TestClient, id: Str, take for_a: List<Outcome>, take for_b: List<Outcome>) {
  while not for_a.is_empty() or not for_b.is_empty() {
    taken = taken_by(caller, id)
    outcome = if taken.version == :a { for_a.pop() } else { for_b.pop() }
    log_as(caller, id, taken.id, outcome else panic("the versions weren't dealt evenly"))
  }
}

test "the lead sees each version's counts, with the running prospects apart"
    with scenarios, test_tabs {
  play(() => {
    ((lee, id), ann, bo) = (opened(30), joined("ann"), joined("bo"))
    _ = called_by(ann, open_campaign(lee, numbered(1)), :yes)
    make_calls(bo, id, [:yes, :no, :no], [:yes, :yes, :undecided])
    make_calls(ann, id, [:no, :not_reached], [:yes, :undecided])
    wait(48h)
    make_calls(ann, id, [:yes], [:no])
    wait(1h)
    make_calls(ann, id, [:yes], [:yes])
    kill()
    start([])

    tab = lee.open_tab("/campaigns/{id}")
    expect tab.texts(css(".counted .title")) == ["Savings", "Question"]
    expect tab.texts(css(".score p")) == ["1 of 5 said yes", "20.0%", "3 of 5 said yes", "60.0%"]
    expect tab.attribute(css(".version-a .bar div"), "style") == "width: 20%;"
    expect tab.texts(css(".version-a dt")) == ["Said no", "Undecided", "Not reached", "Not called"]
    expect tab.texts(css(".version-a dd")) == ["3", "0", "1", "0"]
    expect tab.texts(css(".version-b dd")) == ["0", "2", "0", "0"]
    expect tab.is_visible("Too few to tell")

    expect tab.texts(css(".running .sides p"))
      == ["2 prospects, with 2 early yeses", "2 prospects, with 1 early yes"]
    expect tab.has_text(css(".running"), "next is counted Mar 5, 2027, 9:00")
    expect tab.has_text(css(".running"), "last Mar 5, 2027, 10:00")
    expect tab.texts(css("tbody td")) == [
      "ann", "4", "4", "0 of 2", "1 of 2", "1", "0", "Hand over",
      "bo", "3", "3", "1 of 3", "2 of 3", "0", "0", "",
    ]

    tab.visit("/")
    expect tab.texts(css("li:first-child dt")) == ["Left to take", "Still running", "Counted"]
    expect tab.texts(css("dd")) == ["0", "0", "1", "16", "4", "10"]
  })
}

test "an early yes and a prospect who was never called both join the comparison as time ends"
    with scenarios, test_tabs {
  play(() => {
    ((lee, id), ann) = (opened(2), joined("ann"))
    agreed = called_by(ann, id, :yes).version else panic("they were dealt")
    skipped = taken_by(ann, id).version else panic("they were dealt")
    lee.send(Server.campaigns.pause(id))
    wait(48h - 20s)

    tab = lee.open_tab("/campaigns/{id}")
    expect tab.texts(css(".score p")) == ["0 of 0 said yes", "0 of 0 said yes"]
    expect tab.is_visible("Paused")
    wait(30s)
    expect tab.texts(css(".version-{agreed.name} .score p")) == ["1 of 1 said yes", "100.0%"]
    expect tab.texts(css(".version-{skipped.name} .score p")) == ["0 of 1 said yes", "0.0%"]
    expect tab.texts(css(".version-{skipped.name} dd")) == ["0", "0", "0", "1"]
    expect tab.is_visible("Finished") and tab.has_text(css(".running"), "Nobody.")
  })
}

test "a caller with an odd total is shown with one more of the version that they got"
    with scenarios, test_tabs {
  play(() => {
    ((lee, id), ann) = (opened(1), joined("ann"))
    tab = lee.open_tab("/campaigns/{id}")
    expect tab.has_text(css(".empty"), "Nobody has been taken yet.")
    (a, b) = if taken_by(ann, id).version == :a { ("1", "0") } else { ("0", "1") }
    expect becomes_true(
      5s,
      () => tab.texts(css("tbody td")) == ["ann", a, b, "0 of 0", "0 of 0", a, b, "Hand over"],
    )
  })
}

fn cells_by_caller(lead: TestClient, id: Str) -> List<Text> {
  tab = lead.open_tab("/campaigns/{id}")
  expect tab.texts(css("thead th"))[3..]
    == ["Counted yeses, A", "Counted yeses, B", "Unreached, A", "Unreached, B", "Actions"]
  cells = tab.texts(css("tbody td"))
  tab.close()
  cells
}

test "a prospect is unreached until a call reaches them in time" with scenarios, test_tabs {
  play(() => {
    ((lee, id), ann) = (opened(4), joined("ann"))
    make_calls(ann, id, [:not_reached, :not_reached], [:yes, :no])
    expect cells_by_caller(lee, id) == ["ann", "2", "2", "0 of 0", "0 of 0", "2", "0", "Hand over"]

    skipped = lee.send(Server.prospects.list(id)).filter(it => it.version == :a)
    log_as(ann, id, skipped[0].id, :undecided)
    expect cells_by_caller(lee, id) == ["ann", "2", "2", "0 of 0", "0 of 0", "1", "0", "Hand over"]

    wait(48h)
    log_as(ann, id, skipped[1].id, :yes)
    expect cells_by_caller(lee, id) == ["ann", "2", "2", "0 of 2", "1 of 2", "1", "0", ""]
  })
}

test "a prospect with no result is unreached, before and after their time ends"
    with scenarios, test_tabs {
  play(() => {
    ((lee, id), bo) = (opened(1), joined("bo"))
    (a, b) = if taken_by(bo, id).version == :a { ("1", "0") } else { ("0", "1") }
    expect cells_by_caller(lee, id) == ["bo", a, b, "0 of 0", "0 of 0", a, b, "Hand over"]
    wait(48h)
    expect cells_by_caller(lee, id) == ["bo", a, b, "0 of {a}", "0 of {b}", a, b, ""]
  })
}

// Has a caller get this many yeses from 20 prospects with each version.
fn score_out_of_20(caller: TestClient, id: Str, a_yeses: Int, b_yeses: Int) {
  make_calls(caller, id, twenty_with(a_yeses), twenty_with(b_yeses))
}

fn twenty_with(yeses: Int) -> List<Outcome> {
  List.filled_by(20, i => if i < yeses { Outcome.yes } else { Outcome.no })
}

test "the verdict and its drawing follow the counted prospects alone" with scenarios, test_tabs {
  set_time_limit(120s)
  play(() => {
    ((lee, id), ann) = (opened(80), joined("ann"))
    score_out_of_20(ann, id, 12, 4)
    wait(48h)
    score_out_of_20(ann, id, 0, 10)

    tab = lee.open_tab("/campaigns/{id}")
    expect tab.is_visible("A is ahead by more than luck would explain")
    expect tab.has_text(css(".verdict"), "The gap is 40.0 points for A.")
    expect tab.has_text(
      css(".verdict"),
      "between 61.7 points for A and 9.6 points for A. An early gap",
    )
    expect tab.attribute(css(".range"), "style") == "left: 5%; right: 57%;"
    expect tab.attribute(css(".seen"), "style") == "left: 21%;"
    tab.close()

    wait(48h)
    later = lee.open_tab("/campaigns/{id}")
    expect later.is_visible("No clear winner")
    expect later.is_visible(
      "The gap is 5.0 points for B. With 95% confidence, the true gap is between 15.1 points for A and 24.6 points for B."
    )
  })
}

test "the prospects of a caller who has left still count, and a lead can finish them"
    with scenarios {
  play(() => {
    ((lee, id), (ann, ann_id)) = (opened(2), invited("ann"))
    make_calls(ann, id, [:undecided], [:undecided])
    lee.send(Server.people.set_disabled(ann_id, true))
    for it in lee.send(Server.prospects.list(id)) {
      if it.version == :b { log_as(lee, id, it.id, :yes) }
    }

    wait(48h)
    sides = lee.send(Server.results.of_campaign(id)).sides
    expect (sides.a.counted.undecided, sides.b.counted.yes) == (1, 1)
  })
}

test "a caller who opens the results is turned away" with scenarios, test_tabs {
  play(() => {
    ((_, id), ann) = (opened(1), joined("ann"))
    expect ann.send(Server.results.of_campaign(id)) fails e and e.kind is :forbidden
    expect ann.open_tab("/campaigns/{id}").texts(css("h1"))
      == ["You don't have permission to do that."]
  })
}

// ## Against a plain model

type Caller = ann | bo

type Step =
  | deal(Caller)
  | log(pick: u8, said: Outcome, by_lead: Bool)
  | request(pick: u8, said: Outcome)
  | paste(pick: u8)
  | lift(pick: u8)
  | hand_over(from: Caller, to: Caller)
  | next_day
  | pause_or_open
  | crash

type Steps = List<Step> where it.size <= 24

// The waiting period is two days, and a step takes far less than one.
data Taken {
  id: Text,
  phone: Text,
  caller: Caller,
  version: Version,
  day: Int,
  outcome: Outcome? = none,
  earlier_callers: List<Caller> = [],  // with the latest first
}

data PlainEntry { phone: Text, is_lifted: Bool = false }

// Each number is written in just one way here.
fn is_listed(entries: [PlainEntry], phone: Str) -> Bool {
  entries.any(it => it.phone == phone and not it.is_lifted)
}

fn plain_tally(taken: [Taken]) -> Tally {
  Tally {
    total: taken.size,
    yes: taken.count(it => it.outcome == :yes),
    no: taken.count(it => it.outcome == :no),
    undecided: taken.count(it => it.outcome == :undecided),
    not_reached: taken.count(it => it.outcome == :not_reached),
    not_called: taken.count(it => it.outcome is none),
  }
}

fn plain_side(taken: [Taken], version: Version, today: Int) -> Side {
  Side {
    counted: plain_tally(taken.filter(it => it.version == version and today - it.day >= 2)),
    running: plain_tally(taken.filter(it => it.version == version and today - it.day < 2)),
  }
}

fn plain_unreached(taken: [Taken], version: Version) -> Int {
  taken.count(it => it.version == version and it.outcome is not some(:yes | :no | :undecided))
}

// Returns none if the hand-over has to be refused.
fn plain_hand_over(taken: [Taken], from: Caller, to: Caller, today: Int) -> List<Taken>? {
  var after = List<Taken>(), moved = 0
  for it in taken {
    if it.caller == from and today - it.day < 2 {
      after.push(Taken { ..it, caller: to, earlier_callers: [from] + it.earlier_callers })
      moved += 1
    } else {
      after.push(it)
    }
  }

  is_even = Caller.all.all(caller => {
    hand = after.filter(it => it.caller == caller)
    (hand.count(it => it.version is :a) - hand.count(it => it.version is :b)).abs() <= 1
  })

  owed = after.count(it => it.caller == to and it.outcome is none and today - it.day < 2)
  if moved > 0 and from != to and is_even and owed <= 1 { after } else { none }
}

fn play_against_model(steps: [Step]) {
  ((lee, id), callers) = (opened(5), Caller.all.map(it => joined(it.name)))
  caller_ids = Caller.all.map(it => id_of(lee, it.name))
  var taken = List<Taken>(), today = 0, is_open = true
  var entries = List<PlainEntry>()  // with the newest first
  var untaken = numbered(5).map(it => it.phone)
  for step in steps {
    match step {
      :deal(caller) => {
        is_busy = taken.any(it => it.caller == caller and it.outcome is none and today - it.day < 2)
        if is_open and not is_busy and untaken.any(it => not is_listed(entries, it)) {
          dealt = taken_by(callers[Int(caller)], id)
          version = dealt.version else panic("they were dealt")
          phone = dealt.contact.phone
          expect untaken.has(phone) and not is_listed(entries, phone)
          untaken.retain(it => it != phone)
          taken.push(Taken { id: dealt.id, phone, caller, version, day: today })
        } else {
          expect callers[Int(caller)].send(Server.desk.take_next(id)) fails e
            and e.kind is :invalid | :not_found
        }
      }
      :log(pick, said, by_lead) => if not taken.is_empty() {
        at = Int(pick) % taken.size
        edit picked = taken[at]
        log_as(if by_lead { lee } else { callers[Int(picked.caller)] }, id, picked.id, said)
        if today - picked.day < 2 { picked.outcome = said }
      }
      :request(pick, said) => if not taken.is_empty() {
        at = Int(pick) % taken.size
        edit picked = taken[at]
        log_as(callers[Int(picked.caller)], id, picked.id, said, asked_not_to_call: true)
        if today - picked.day < 2 { picked.outcome = said }
        if not is_listed(entries, picked.phone) {
          entries.insert(0, PlainEntry { phone: picked.phone })
        }
      }
      :paste(pick) => {
        phone = numbered(5)[pick % 5].phone
        is_new = not is_listed(entries, phone)
        expect pasted(lee, [phone]) == if is_new { 1 } else { 0 }
        if is_new { entries.insert(0, PlainEntry { phone }) }
      }
      :lift(pick) => if not entries.is_empty() {
        at = Int(pick) % entries.size
        entry_id = lee.send(Server.do_not_call.list())[at].id
        expect (lee.send(Server.do_not_call.lift(entry_id, "A typo")) fails _)
          == entries[at].is_lifted
        entries[at].is_lifted = true
      }
      :hand_over(from, to) => {
        count = taken.count(it => it.caller == from and today - it.day < 2)
        expected = plain_hand_over(taken, from, to, today)
        refused = hand_over_as(lee, id, caller_ids[Int(from)], caller_ids[Int(to)], count)
        expect (refused is none) == (expected is not none)
        if expected is some(after) { taken = copy after }
      }
      :next_day => {
        wait(24h)
        today += 1
      }
      :pause_or_open => {
        is_open = not is_open
        if is_open {
          lee.send(Server.campaigns.open(id, Seen.of(spring.terms)))
        } else {
          lee.send(Server.campaigns.pause(id))
        }
      }
      :crash => {
        kill()
        start([])
      }
    }

    found = lee.send(Server.results.of_campaign(id))
    sides = found.sides
    expect (sides.a, sides.b) == (plain_side(taken, :a, today), plain_side(taken, :b, today))
    for row in found.callers {
      hand = taken.filter(it => it.caller.name == row.name)
      expect (row.unreached_a, row.unreached_b)
        == (plain_unreached(hand, :a), plain_unreached(hand, :b))
    }

    (summary, running) =
      (lee.send(Server.campaigns.summary(id)), taken.count(it => today - it.day < 2))
    held_back = untaken.count(it => is_listed(entries, it))
    expect (summary.untaken, summary.held_back, summary.running, summary.ended)
      == (5 - taken.size - held_back, held_back, running, taken.size - running)
    expect lee.send(Server.do_not_call.list()).map(it => (it.phone, it.lifted_at is not none))
      == entries.map(it => (it.phone, it.is_lifted))
    for caller in Caller.all {
      shown = (callers[Int(caller)].send(Server.desk.mine(id)) catch e {
        expect e.kind is :not_found and not is_open and not taken.any(it => it.caller == caller)
        continue
      }).prospects

      expect shown.map(it => (it.id, it.version, it.outcome, it.progress is :ended))
        == taken
          .filter(it => it.caller == caller)
          .reversed()
          .map(it => (it.id, some(it.version), it.outcome, today - it.day >= 2))
      expect shown.all(it => it.is_do_not_call == is_listed(entries, it.contact.phone))
    }
  }

  for it in taken {
    sheet = lee.send(Server.call_log.sheet(id, it.id))
    expect sheet.hand_overs.map(handed => handed.from)
      == it.earlier_callers.map(caller => Text(caller.name))
    expect sheet.taken_by == (it.earlier_callers.last() else it.caller).name
  }
}

test "the server agrees with a plain list of who was taken" (steps: Steps) with scenarios {
  set_time_limit(120s)

  // Generated lists are mostly short, so each follows an opening with one prospect nearly ended,
  // and another held back.
  opening: List<Step> = [:paste(4), :deal(:ann), :next_day, :deal(:bo)]
  ending: List<Step> = [
    :hand_over(:bo, :ann), :log(1, :undecided, true), :hand_over(:bo, :ann), :next_day,
    :hand_over(:ann, :bo), :next_day,
  ]
  play(() => play_against_model(opening + steps + ending))
}
