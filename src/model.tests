// Plays generated days of work against the whole server, and compares it with a plain model after
// each step. The model shares no logic with the server, so that one slip can't change both.
import calls { Seen }
import server/scenarios { kill, start, wait }
import ./account { joined }
import ./call_log { log_as }
import ./campaigns { spring }
import ./comparison { Side, Tally }
import ./deal { Version }
import ./desk { opened, taken_by }
import ./do_not_call { pasted }
import ./hand_overs { hand_over_as }
import ./main { play }
import ./people { id_of }
import ./prospects { numbered }
import ./records { Outcome }
import ./results

type Caller = ann | bo

type Step =
  | deal(Caller)
  | log(pick: u8, said: Outcome, by_lead: Bool)
  | request(pick: u8, said: Outcome)
  | paste(pick: u8)
  | lift(pick: u8)
  | hand_over(from: Caller, to: Caller)
  | next_day
  | pause_or_open
  | crash

type Steps = List<Step> where it.size <= 24

// The waiting period is two days, and a step takes far less than one.
data Taken {
  id: Text,
  phone: Text,
  caller: Caller,
  version: Version,
  day: Int,
  outcome: Outcome? = none,
  earlier_callers: List<Caller> = [],  // with the latest first
}

data PlainEntry { phone: Text, is_lifted: Bool = false }

// Each number is written in just one way here.
fn is_listed(entries: [PlainEntry], phone: Str) -> Bool {
  entries.any(it => it.phone == phone and not it.is_lifted)
}

fn plain_tally(taken: [Taken]) -> Tally {
  Tally {
    total: taken.size,
    yes: taken.count(it => it.outcome == :yes),
    no: taken.count(it => it.outcome == :no),
    undecided: taken.count(it => it.outcome == :undecided),
    not_reached: taken.count(it => it.outcome == :not_reached),
    not_called: taken.count(it => it.outcome is none),
  }
}

fn plain_side(taken: [Taken], version: Version, today: Int) -> Side {
  Side {
    counted: plain_tally(taken.filter(it => it.version == version and today - it.day >= 2)),
    running: plain_tally(taken.filter(it => it.version == version and today - it.day < 2)),
  }
}

fn plain_unreached(taken: [Taken], version: Version) -> Int {
  taken.count(it => it.version == version and it.outcome is not some(:yes | :no | :undecided))
}

// Returns none if the hand-over has to be refused.
fn plain_hand_over(taken: [Taken], from: Caller, to: Caller, today: Int) -> List<Taken>? {
  var after = List<Taken>(), moved = 0
  for it in taken {
    if it.caller == from and today - it.day < 2 {
      after.push(Taken { ..it, caller: to, earlier_callers: [from] + it.earlier_callers })
      moved += 1
    } else {
      after.push(it)
    }
  }

  is_even = Caller.all.all(caller => {
    hand = after.filter(it => it.caller == caller)
    (hand.count(it => it.version is :a) - hand.count(it => it.version is :b)).abs() <= 1
  })

  owed = after.count(it => it.caller == to and it.outcome is none and today - it.day < 2)
  if moved > 0 and from != to and is_even and owed <= 1 { after } else { none }
}

fn play_against_model(steps: [Step]) {
  ((lee, id), callers) = (opened(5), Caller.all.map(it => joined(it.name)))
  caller_ids = Caller.all.map(it => id_of(lee, it.name))
  var taken = List<Taken>(), today = 0, is_open = true
  var entries = List<PlainEntry>()  // with the newest first
  var untaken = numbered(5).map(it => it.phone)
  for step in steps {
    match step {
      :deal(caller) => {
        is_busy = taken.any(it => it.caller == caller and it.outcome is none and today - it.day < 2)
        if is_open and not is_busy and untaken.any(it => not is_listed(entries, it)) {
          dealt = taken_by(callers[Int(caller)], id)
          version = dealt.version else panic("they were dealt")
          phone = dealt.contact.phone
          expect untaken.has(phone) and not is_listed(entries, phone)
          untaken.retain(it => it != phone)
          taken.push(Taken { id: dealt.id, phone, caller, version, day: today })
        } else {
          expect callers[Int(caller)].send(Server.desk.take_next(id)) fails e
            and e.kind is :invalid | :not_found
        }
      }
      :log(pick, said, by_lead) => if not taken.is_empty() {
        at = Int(pick) % taken.size
        edit picked = taken[at]
        log_as(if by_lead { lee } else { callers[Int(picked.caller)] }, id, picked.id, said)
        if today - picked.day < 2 { picked.outcome = said }
      }
      :request(pick, said) => if not taken.is_empty() {
        at = Int(pick) % taken.size
        edit picked = taken[at]
        log_as(callers[Int(picked.caller)], id, picked.id, said, asked_not_to_call: true)
        if today - picked.day < 2 { picked.outcome = said }
        if not is_listed(entries, picked.phone) {
          entries.insert(0, PlainEntry { phone: picked.phone })
        }
      }
      :paste(pick) => {
        phone = numbered(5)[pick % 5].phone
        is_new = not is_listed(entries, phone)
        expect pasted(lee, [phone]) == if is_new { 1 } else { 0 }
        if is_new { entries.insert(0, PlainEntry { phone }) }
      }
      :lift(pick) => if not entries.is_empty() {
        at = Int(pick) % entries.size
        entry_id = lee.send(Server.do_not_call.list())[at].id
        expect (lee.send(Server.do_not_call.lift(entry_id, "A typo")) fails _)
          == entries[at].is_lifted
        entries[at].is_lifted = true
      }
      :hand_over(from, to) => {
        count = taken.count(it => it.caller == from and today - it.day < 2)
        expected = plain_hand_over(taken, from, to, today)
        refused = hand_over_as(lee, id, caller_ids[Int(from)], caller_ids[Int(to)], count)
        expect (refused is none) == (expected is not none)
        if expected is some(after) { taken = copy after }
      }
      :next_day => {
        wait(24h)
        today += 1
      }
      :pause_or_open => {
        is_open = not is_open
        if is_open {
          lee.send(Server.campaigns.open(id, Seen.of(spring.terms)))
        } else {
          lee.send(Server.campaigns.pause(id))
        }
      }
      :crash => {
        kill()
        start([])
      }
    }

    found = lee.send(Server.results.of_campaign(id))
    sides = found.sides
    expect (sides.a, sides.b) == (plain_side(taken, :a, today), plain_side(taken, :b, today))
    for row in found.callers {
      hand = taken.filter(it => it.caller.name == row.name)
      expect (row.unreached_a, row.unreached_b)
        == (plain_unreached(hand, :a), plain_unreached(hand, :b))
    }

    (summary, running) =
      (lee.send(Server.campaigns.summary(id)), taken.count(it => today - it.day < 2))
    held_back = untaken.count(it => is_listed(entries, it))
    expect (summary.untaken, summary.held_back, summary.running, summary.ended)
      == (5 - taken.size - held_back, held_back, running, taken.size - running)
    expect lee.send(Server.do_not_call.list()).map(it => (it.phone, it.lifted_at is not none))
      == entries.map(it => (it.phone, it.is_lifted))
    for caller in Caller.all {
      shown = (callers[Int(caller)].send(Server.desk.mine(id)) catch e {
        expect e.kind is :not_found and not is_open and not taken.any(it => it.caller == caller)
        continue
      }).prospects

      expect shown.map(it => (it.id, it.version, it.outcome, it.progress is :ended))
        == taken
          .filter(it => it.caller == caller)
          .reversed()
          .map(it => (it.id, some(it.version), it.outcome, today - it.day >= 2))
      expect shown.all(it => it.is_do_not_call == is_listed(entries, it.contact.phone))
    }
  }

  for it in taken {
    sheet = lee.send(Server.call_log.sheet(id, it.id))
    expect sheet.hand_overs.map(handed => handed.from)
      == it.earlier_callers.map(caller => Text(caller.name))
    expect sheet.taken_by == (it.earlier_callers.last() else it.caller).name
  }
}

test "the server agrees with a plain list of who was taken" (steps: Steps) with scenarios {
  set_time_limit(120s)

  // Generated lists are mostly short, so each follows an opening with one prospect nearly ended,
  // and another held back.
  opening: List<Step> = [:paste(4), :deal(:ann), :next_day, :deal(:bo)]
  ending: List<Step> = [
    :hand_over(:bo, :ann), :log(1, :undecided, true), :hand_over(:bo, :ann), :next_day,
    :hand_over(:ann, :bo), :next_day,
  ]
  play(() => play_against_model(opening + steps + ending))
}
