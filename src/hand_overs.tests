import tasks
import test_tabs { BrowserTab, css }
import server/scenarios { TestClient, anonymous, becomes_true, kill, start, wait }
import ./account { signed_in }
import ./call_log { log_as }
import ./campaigns
import ./deal { Version }
import ./desk { called_by, open_campaign, opened, refusal, taken_by }
import ./do_not_call { pasted }
import ./main { play }
import ./people { invited }
import ./prospects { numbered, Prospect }
import ./records { Contact, Outcome }
import ./results
import ./tables { downloaded }

// Hands over `count` prospects, and returns why that was refused, if it was.
pub fn hand_over_as(lead: TestClient, id: Str, from_id: Str, to_id: Str, count: Int) -> Text? {
  lead.send(Server.hand_overs.hand_over(id, from_id, to_id, Seen.of(count))) catch e {
    return "{e.message}"
  }

  none
}

// Each row of the results by caller, as its name, Dealt A and Dealt B.
fn dealt_by_caller(lead: TestClient, id: Str) -> List<Text> {
  lead.send(Server.results.of_campaign(id)).callers
    .map(it => {
      (a, b) = (it.sides.a, it.sides.b)
      Text("{it.name} {a.counted.total + a.running.total} {b.counted.total + b.running.total}")
    })
    .sorted()
}

fn prospects_in(lead: TestClient, id: Str) -> List<Prospect> {
  lead.send(Server.prospects.list(id))
}

fn call_two(caller: TestClient, id: Str) -> List<Prospect> {
  [called_by(caller, id, :undecided), called_by(caller, id, :no)]
}

test "only the running prospects of one campaign move, even if it's paused" with scenarios {
  play(() => {
    ((lee, spring), (ann, ann_id), (cy, cy_id)) = (opened(5), invited("ann"), invited("cy"))
    summer = open_campaign(lee, numbered(2))
    ended = call_two(ann, spring)
    wait(48h)
    (running, _) = (call_two(ann, spring), call_two(ann, summer))
    lee.send(Server.campaigns.pause(spring))
    expect cy.send(Server.desk.mine(spring)) fails e and e.kind is :not_found

    expect hand_over_as(lee, spring, ann_id, cy_id, 2) is none
    expect dealt_by_caller(lee, spring) == ["ann 1 1", "cy 1 1"]
    expect dealt_by_caller(lee, summer) == ["ann 1 1"]
    for (caller, own) in [(ann, ended), (cy, running)] {
      expect caller.send(Server.desk.mine(spring)).prospects.map(it => it.id).sorted()
        == own.map(it => it.id).sorted()
    }

    expect cy.send(Server.campaigns.list()).any(it => it.id == spring and it.running == 2)
    expect cy.send(Server.call_log.log(spring, running[0].id, Seen.of(1), :yes, ""))

    untaken = prospects_in(lee, spring).filter(it => it.progress is :untaken)
    for prospect_id in [running[1].id, untaken[0].id, "nobody"] {
      expect ann.send(Server.call_log.sheet(spring, prospect_id)) fails e
        and e.kind is :not_found
        and e.message == "That prospect isn't on your list."
      expect ann.send(Server.call_log.log(spring, prospect_id, Seen.of(1), :yes, "")) fails e
        and e.kind is :not_found
        and e.message == "That prospect isn't on your list."
    }
  })
}

test "a hand-over that can't be made changes nothing, and the lead is told why" with scenarios {
  play(() => {
    ((lee, id), (ann, ann_id), (bo, bo_id)) = (opened(2), invited("ann"), invited("bo"))
    ((_, max_id), (_, di_id)) = (invited("max", :lead), invited("di"))
    lee.send(Server.people.set_disabled(di_id, true))
    lee.send(Server.people.invite("ed", "ed@example.com", :caller))
    ed_id = copy lee.send(Server.people.list()).filter(it => it.is_invited)[0].id
    _ = call_two(ann, id)
    as_it_was = prospects_in(lee, id)

    for (to_id, reason) in [
      (ann_id, "They're already with ann. Choose another caller."),
      (max_id, "max is a lead, and leads don't make calls."),
      (di_id, "di is disabled. Choose another caller."),
      (ed_id, "ed hasn't accepted their invitation yet."),
      (Text(""), "That person has no account. Choose another caller."),
    ] {
      expect hand_over_as(lee, id, ann_id, to_id, 2) == reason
    }

    expect hand_over_as(lee, id, bo_id, ann_id, 0)?.contains("nobody to move") == true
    expect hand_over_as(lee, id, ann_id, bo_id, 1)?.contains("has changed") == true
    expect hand_over_as(lee, "none", ann_id, bo_id, 2) == "That campaign has been deleted."
    request = Server.hand_overs.hand_over(id, ann_id, bo_id, Seen.of(2))
    for (outsider, status) in [(ann, 403), (bo, 403), (anonymous(), 401)] {
      expect outsider.post_call(request).status() == status
    }

    expect prospects_in(lee, id) == as_it_was
    wait(48h)
    expect hand_over_as(lee, id, ann_id, bo_id, 2)?.contains("nobody to move") == true
  })
}

// ## Balance

// Opens campaigns until `deal` comes out as a test needs, since a coin picks the versions.
fn campaign_where(lead: TestClient, deal: fn(Text) -> Bool) -> Text {
  loop {
    id = open_campaign(lead, numbered(6))
    if deal(id) { return id }
  }
}

fn unbalanced(name: Str, ahead: Version?) -> Text {
  totals = if ahead == :a { "2 of A and 0 of B" } else { "0 of A and 2 of B" }
  "That would leave {name} with {totals}, so nobody was moved. A caller's totals can differ by at most one."
}

test "a hand-over that would take the new caller out of balance is refused" with scenarios {
  play(() => {
    ((lee, _), (ann, ann_id), (bo, bo_id)) = (opened(0), invited("ann"), invited("bo"))
    id = campaign_where(
      lee,
      it => called_by(ann, it, :no).version == called_by(bo, it, :no).version,
    )
    as_it_was = prospects_in(lee, id)
    ahead = ann.send(Server.desk.mine(id)).prospects[0].version
    expect hand_over_as(lee, id, ann_id, bo_id, 1) == unbalanced("bo", ahead)
    expect prospects_in(lee, id) == as_it_was

    // Bo's next take makes room, and the one after the hand-over evens him up again.
    _ = called_by(bo, id, :no)
    expect hand_over_as(lee, id, ann_id, bo_id, 1) is none
    expect taken_by(bo, id).version != ahead and dealt_by_caller(lee, id) == ["bo 2 2"]
  })
}

test "a hand-over that would leave the former caller out of balance is refused" with scenarios {
  play(() => {
    ((lee, _), (ann, ann_id), (bo, bo_id)) = (opened(0), invited("ann"), invited("bo"))
    (_, cy_id) = invited("cy")
    id = campaign_where(
      lee,
      it => called_by(ann, it, :no).version == called_by(bo, it, :no).version,
    )
    ahead = ann.send(Server.desk.mine(id)).prospects[0].version
    wait(24h)
    _ = called_by(ann, id, :no)
    expect hand_over_as(lee, id, bo_id, ann_id, 1) is none

    // Both of one version have now ended, and only Ann's one of the other would move.
    wait(24h)
    expect hand_over_as(lee, id, ann_id, cy_id, 1) == unbalanced("ann", ahead)
  })
}

// ## Results that are owed

const bo_would_owe_two = "That would leave bo with 2 running prospects who have no result, so nobody was moved. Results have to be logged first."

test "a hand-over that would leave the new caller owing two results waits until one is logged"
    with scenarios, test_tabs {
  play(() => {
    ((lee, _), (ann, _), (bo, bo_id)) = (opened(0), invited("ann"), invited("bo"))
    id = campaign_where(lee, it => taken_by(ann, it).version != taken_by(bo, it).version)
    as_it_was = prospects_in(lee, id)
    tab = asking(lee, id, "ann")
    tab.type("New caller", bo_id)
    tab.click("Hand them over")
    expect tab.is_visible(bo_would_owe_two) and prospects_in(lee, id) == as_it_was

    (anns, bos) = (
      ann.send(Server.desk.mine(id)).prospects[0].id,
      bo.send(Server.desk.mine(id)).prospects[0].id,
    )
    (logged, owed) = if each(true, false) { (anns, bos) } else { (bos, anns) }
    log_as(lee, id, logged, :not_reached)
    tab.click("Hand them over")
    expect dealt_by_caller(lee, id) == ["bo 1 1"]
    expect refusal(bo, id)?.starts_with("Log a result") == true
    log_as(bo, id, owed, :no)
    expect refusal(bo, id) is none
  })
}

test "a prospect with no result doesn't stop a hand-over if they've ended, or are in another campaign"
    with scenarios {
  play(() => {
    ((lee, other), (ann, ann_id), (bo, bo_id)) = (opened(1), invited("ann"), invited("bo"))
    id = campaign_where(lee, it => {
      bos = taken_by(bo, it)
      wait(24h)
      taken_by(ann, it).version != bos.version
    })

    _ = taken_by(bo, other)
    wait(23h)
    expect hand_over_as(lee, id, ann_id, bo_id, 1) == bo_would_owe_two
    wait(1h)
    expect hand_over_as(lee, id, ann_id, bo_id, 1) is none
      and dealt_by_caller(lee, id) == ["bo 1 1"]
  })
}

test "a hand-over that breaks both rules is refused for the owed results, and then for the totals"
    with scenarios {
  play(() => {
    ((lee, _), (ann, ann_id), (bo, bo_id)) = (opened(0), invited("ann"), invited("bo"))
    id = campaign_where(
      lee,
      it => taken_by(ann, it).version == :a and taken_by(bo, it).version == :a,
    )
    expect hand_over_as(lee, id, ann_id, bo_id, 1) == bo_would_owe_two
    log_as(lee, id, ann.send(Server.desk.mine(id)).prospects[0].id, :not_reached)
    expect hand_over_as(lee, id, ann_id, bo_id, 1) == unbalanced("bo", :a)
  })
}

// ## Races and crashes

test "of two hand-overs and a call at once, one hand-over wins, and the call can't come after it"
    with scenarios {
  play(() => {
    ((lee, id), (ann, ann_id)) = (opened(1), invited("ann"))
    to_ids = ["bo", "cy"].map(name => invited(name).1)
    prospect_id = taken_by(ann, id).id
    replies = simulate(only: [], () => tasks.map_index(3, i => {
      if i < 2 {
        return lee.post_call(Server.hand_overs.hand_over(id, ann_id, to_ids[i], Seen.of(1)))
      }

      ann.post_call(Server.call_log.log(id, prospect_id, Seen.of(0), :yes, ""))
    }))

    sheet = lee.send(Server.call_log.sheet(id, prospect_id))
    expect sheet.hand_overs.size == 1
    expect replies[if sheet.caller == "bo" { 1 } else { 0 }].contains("nobody to move")
    expect sheet.history.size == if replies[2].status() == 200 { 1 } else { 0 }
    expect sheet.history.all(call => call.id < sheet.hand_overs[0].id)
  })
}

test "a hand-over that races with the new caller's take leaves them in balance" with scenarios {
  play(() => {
    ((lee, id), (ann, ann_id), (bo, bo_id)) = (opened(2), invited("ann"), invited("bo"))
    _ = called_by(ann, id, :no)
    replies = simulate(only: [], () => tasks.map_index(2, i => {
      if i == 0 { return bo.post_call(Server.desk.take_next(id)) }
      lee.post_call(Server.hand_overs.hand_over(id, ann_id, bo_id, Seen.of(1)))
    }))

    expect replies[0].status() == 200
    if replies[1].contains("That would leave bo") {
      expect dealt_by_caller(lee, id) is ["ann 1 0", "bo 1 0"] | ["ann 0 1", "bo 0 1"]
    } else {
      expect dealt_by_caller(lee, id) == ["bo 1 1"]
    }
  })
}

test "of a take and two hand-overs at once, just one gives a caller a prospect with no result"
    with scenarios {
  play(() => {
    ((lee, id), (bo, bo_id)) = (opened(3), invited("bo"))
    from_ids = ["ann", "cy"].map(name => {
      (caller, caller_id) = invited(name)
      _ = taken_by(caller, id)
      caller_id
    })

    replies = simulate(only: [], () => tasks.map_index(3, i => {
      if i == 2 { return bo.post_call(Server.desk.take_next(id)) }
      lee.post_call(Server.hand_overs.hand_over(id, from_ids[i], bo_id, Seen.of(1)))
    }))

    expect replies.count(it => it.contains("logged first") or it.contains("Log a result")) == 2
    expect bo.send(Server.desk.mine(id)).prospects.size == 1
  })
}

test "a hand-over is saved whole and once, even if the server crashes or its disk fails"
    with scenarios {
  play(() => {
    ((lee, id), (ann, ann_id), (_, bo_id)) = (opened(2), invited("ann"), invited("bo"))
    moving = call_two(ann, id)
    same_call = lee.with_header("idempotency-key", "hand-over")
    _ = simulate(
      () => same_call.post_call(Server.hand_overs.hand_over(id, ann_id, bo_id, Seen.of(2)))
    )
    expect dealt_by_caller(lee, id) is ["ann 1 1"] | ["bo 1 1"]
    expect hand_over_as(same_call, id, ann_id, bo_id, 2) is none
    expect moving.all(it => lee.send(Server.call_log.sheet(id, it.id)).hand_overs.size == 1)
  })
}

// ## What the callers see

// Ann has four running prospects and Bo has two. Returns Ann's.
fn work_spring(ann: TestClient, bo: TestClient, id: Str) -> List<Prospect> {
  for _ in 0..2 { _ = called_by(bo, id, :no) }
  [Outcome.undecided, :undecided, :not_reached, :yes].map(outcome => {
    wait(1m)
    taken = taken_by(ann, id)
    log_as(ann, id, taken.id, outcome, "Ann's note")
    taken
  })
}

fn counted_yeses(lead: TestClient, id: Str) -> List<(Text, Int)> {
  rows = lead.send(Server.results.of_campaign(id)).callers
  rows.map(it => (it.name, it.sides.a.counted.yes + it.sides.b.counted.yes))
}

test "the new caller has the same sheet, with its history, and a yes counts at the same deadline"
    with scenarios, test_tabs {
  play(() => {
    ((lee, id), (ann, ann_id), (bo, bo_id)) = (opened(8), invited("ann"), invited("bo"))
    undecided = copy work_spring(ann, bo, id)[0]
    anns = ann.send(Server.call_log.sheet(id, undecided.id))
    wait(3h)
    expect hand_over_as(lee, id, ann_id, bo_id, 4) is none
    wait(2h)

    bos = bo.send(Server.call_log.sheet(id, undecided.id))
    expect (bos.version, bos.ends_at, bos.history) == (anns.version, anns.ends_at, anns.history)
    tab = bo.open_tab("/desk/{id}/{undecided.id}")
    expect tab.has_text(css(".spoken"), "it's bo.")
    expect tab.has_text(css(".standing"), "logged before Mar 3, 2027, 9:01")
    expect tab.texts(css(".history small")) == [
      "Handed over from ann to bo by lee, 2 hours ago",
      "ann, 5 hours ago",
      "Taken by ann, 5 hours ago",
    ]
    expect tab.has_text(css(".history"), "Ann's note")

    tab.click("Said yes")
    tab.click("Log call")
    tab.visit("/desk/{id}/{undecided.id}")
    expect tab.texts(css(".history small"))[..2]
      == ["bo, now", "Handed over from ann to bo by lee, 2 hours ago"]
    tab.close()

    wait(anns.ends_at - Clock.now() - 1s)
    expect counted_yeses(lee, id) == [("bo", 0)]
    wait(1s)
    expect counted_yeses(lee, id) == [("bo", 1)]
  })
}

test "prospects can be handed on, and their histories keep each hand-over through a restart"
    with scenarios, test_tabs {
  play(() => {
    ((lee, id), (ann, ann_id), (bo, bo_id)) = (opened(8), invited("ann"), invited("bo"))
    ((max, _), (cy, cy_id)) = (invited("max", :lead), invited("cy"))
    anns = work_spring(ann, bo, id).map(it => it.id)
    expect hand_over_as(lee, id, ann_id, bo_id, 4) is none
    expect hand_over_as(max, id, ann_id, cy_id, 4)?.contains("nobody to move") == true
    expect hand_over_as(lee, id, bo_id, cy_id, 6) is none
    if each(false, true) {
      kill()
      start([])
    }

    expect dealt_by_caller(lee, id) == ["cy 3 3"]
    (first, second) = ("Handed over from ann to bo by lee", "Handed over from bo to cy by lee")
    for prospect in cy.send(Server.desk.mine(id)).prospects {
      tab = cy.open_tab("/desk/{id}/{prospect.id}")
      lines = tab.texts(css(".history small")).map(line => Text(line.cut(',').0))
      if anns.has(prospect.id) {
        expect lines == [second, first, "ann", "Taken by ann"]
      } else {
        expect lines == [second, "bo", "Taken by bo"]
      }

      tab.close()
    }
  })
}

test "a marked prospect with no result holds up their new caller, and not their former one"
    with scenarios, test_tabs {
  play(() => {
    ((lee, id), (ann, ann_id), (cy, cy_id)) = (opened(0), invited("ann"), invited("cy"))
    _ = lee.send(Server.prospects.add(id, [Contact { name: "Raj Rao", phone: "415 555 0101" }]))
    raj = taken_by(ann, id)
    _ = lee.send(Server.prospects.add(id, numbered(2)))
    _ = pasted(lee, ["415 555 0101"])
    anns_tab = ann.open_tab("/desk/{id}/{raj.id}")
    expect hand_over_as(lee, id, ann_id, cy_id, 1) is none

    expect becomes_true(5s, () => anns_tab.is_visible("That prospect isn't on your list."))
    expect not anns_tab.screen().contains("Raj") and refusal(ann, id) is none

    tab = cy.open_tab("/desk/{id}")
    tab.click("Do not call (1)")
    expect tab.texts(css("aside strong")) == ["Raj Rao"] and not tab.is_visible("Take a prospect")
    expect refusal(cy, id)?.starts_with("Log a result") == true
    tab.click("Go to Raj Rao")
    expect tab.has_text(css(".alert"), "This number is on the do-not-call list.")
    tab.click("Not reached")
    tab.click("Log call")
    expect refusal(cy, id) is none
  })
}

// ## The lead's page

fn asking(lead: TestClient, id: Str, name: Str) -> BrowserTab {
  tab = lead.open_tab("/campaigns/{id}")
  tab.click("Hand over {name}'s prospects")
  tab
}

test "a lead hands a disabled caller's prospects over, and the overall figures stay as they were"
    with scenarios, test_tabs {
  play(() => {
    ((lee, id), (ann, ann_id), (bo, bo_id)) = (opened(8), invited("ann"), invited("bo"))
    _ = work_spring(ann, bo, id)
    lee.send(Server.people.set_disabled(ann_id, true))
    (figures, summary) =
      (lee.send(Server.results.of_campaign(id)), lee.send(Server.campaigns.summary(id)))

    tab = asking(lee, id, "ann")
    expect tab.is_visible("4 running prospects will move.")
    tab.type("New caller", bo_id)
    tab.click("Hand them over")
    expect tab.is_visible("Handed over 4 prospects.") and tab.count(css("dialog")) == 0
    expect tab.count(css("tbody tr")) == 1 and tab.texts(css("tbody td"))[..3] == ["bo", "3", "3"]
    after = lee.send(Server.results.of_campaign(id))
    expect after == results.Results { ..figures, callers: after.callers }
    expect lee.send(Server.campaigns.summary(id)) == summary and summary.untaken == 2

    tab.click("Prospects")
    expect tab.count(css("td", text: "bo")) == 6 and tab.count(css("td", text: "ann")) == 0
    expect downloaded(tab).count(row => row.contains("|Still running|bo|")) == 6
    desk = bo.open_tab("/desk/{id}")
    expect desk.is_visible("Follow up (3)") and desk.is_visible("Answered (3)")
  })
}

test "a caller who is made a lead hands their own prospects over, and can't have them back"
    with scenarios, test_tabs {
  play(() => {
    ((lee, id), (ann, ann_id), (_, bo_id)) = (opened(3), invited("ann"), invited("bo"))
    moved = call_two(ann, id)
    signed_in("admin").send(Server.people.set_role(ann_id, :lead))
    expect refusal(ann, id) == "Leads can see the whole list, so only callers take from it."

    tab = asking(ann, id, "ann")
    tab.type("New caller", bo_id)
    tab.click("Hand them over")
    expect tab.count(css("tbody tr")) == 1 and tab.texts(css("tbody td"))[..3] == ["bo", "1", "1"]
    for prospect in moved {
      tab.visit("/campaigns/{id}/prospects/{prospect.id}")
      expect tab.texts(css(".history small")).map(line => Text(line.cut(',').0))
        == ["Handed over from ann to bo by ann", "ann", "Taken by ann"]
    }

    expect hand_over_as(lee, id, bo_id, ann_id, 2) == "ann is a lead, and leads don't make calls."
  })
}

test "a lead is offered only the other callers who have joined and aren't disabled"
    with scenarios, test_tabs {
  play(() => {
    ((lee, id), (ann, _), (_, di_id)) = (opened(3), invited("ann"), invited("di"))
    lee.send(Server.people.set_disabled(di_id, true))
    lee.send(Server.people.invite("ed", "ed@example.com", :caller))
    _ = call_two(ann, id)
    wait(48h)
    _ = taken_by(ann, id)
    lee.send(Server.campaigns.pause(id))

    tab = asking(lee, id, "ann")
    expect tab.is_visible("1 running prospect will move.")
    expect tab.has_text(css("dialog"), "No other caller can have them.")
    lee.send(Server.people.set_disabled(di_id, false))
    expect becomes_true(5s, () => not tab.has_text(css("dialog"), "No other caller"))
    expect tab.texts(css("option")) == ["Choose a caller", "di (di@example.com)"]

    // Nobody is chosen for them.
    tab.click("Hand them over")
    tab.click("Cancel")
    expect prospects_in(lee, id).all(it => it.caller == "ann")
  })
}

test "a lead whose hand-over is overtaken by another's is told that there's nobody to move"
    with scenarios, test_tabs {
  play(() => {
    ((lee, id), (ann, ann_id), (_, bo_id)) = (opened(2), invited("ann"), invited("bo"))
    ((max, _), (_, cy_id)) = (invited("max", :lead), invited("cy"))
    _ = call_two(ann, id)
    tab = asking(max, id, "ann")
    tab.type("New caller", cy_id)
    tab.set_network(:late_request(2s))
    tab.click("Hand them over")
    expect hand_over_as(lee, id, ann_id, bo_id, 2) is none
    wait(10s)

    expect tab.is_visible("That caller has no running prospects here, so there's nobody to move.")
    expect tab.is_disabled("Hand them over") and dealt_by_caller(lee, id) == ["bo 1 1"]
  })
}

test "a lead has to confirm again if the number who would move changes" with scenarios, test_tabs {
  play(() => {
    ((lee, id), (ann, _), (_, bo_id)) = (opened(3), invited("ann"), invited("bo"))
    _ = called_by(ann, id, :no)
    tab = asking(lee, id, "ann")
    tab.type("New caller", bo_id)
    _ = called_by(ann, id, :no)
    expect becomes_true(5s, () => tab.is_visible("2 running prospects will move."))
    tab.click("Hand them over")
    expect dealt_by_caller(lee, id) == ["ann 1 1"]

    tab.set_network(:lost_reply(1))
    tab.click("Hand them over")
    wait(3s)
    expect becomes_true(45s, () => tab.is_visible("Handed over 2 prospects."))
    expect dealt_by_caller(lee, id) == ["bo 1 1"]
  })
}
