import server/scenarios { TestClient, anonymous, wait }
import ./call_log
import ./deal { Version }
import ./desk { called_by, open_campaign, opened, refusal, taken_by }
import ./main { play }
import ./people { invited }
import ./prospects { Prospect }
import ./results
import ./campaigns

// Hands over `count` prospects, and returns why that was refused, if it was.
pub fn handing(lead: TestClient, id: Str, from_id: Str, to_id: Str, count: Int) -> Text? {
  lead.send(Server.hand_overs.hand_over(id, from_id, to_id, Seen.of(count))) catch e {
    return "{e.message}"
  }

  none
}

// Each row of the results by caller, as its name, Dealt A and Dealt B.
fn dealt_by_caller(lead: TestClient, id: Str) -> List<Text> {
  lead.send(Server.results.of_campaign(id)).callers
    .map(it => {
      (a, b) = (it.sides.a, it.sides.b)
      Text("{it.name} {a.counted.total + a.running.total} {b.counted.total + b.running.total}")
    })
    .sorted()
}

fn table_of(lead: TestClient, id: Str) -> List<Prospect> { lead.send(Server.prospects.list(id)) }

fn call_two(caller: TestClient, id: Str) -> List<Prospect> {
  [called_by(caller, id, :undecided), called_by(caller, id, :no)]
}

test "only the running prospects of one campaign move, even if it's paused" with scenarios {
  play(() => {
    ((lee, spring), (ann, ann_id), (cy, cy_id)) = (opened(5), invited("ann"), invited("cy"))
    summer = open_campaign(lee, 2)
    ended = call_two(ann, spring)
    wait(48h)
    (running, _) = (call_two(ann, spring), call_two(ann, summer))
    lee.send(Server.campaigns.pause(spring))
    expect cy.send(Server.desk.mine(spring)) fails e and e.kind is :not_found

    expect handing(lee, spring, ann_id, cy_id, 2) is none
    expect dealt_by_caller(lee, spring) == ["ann 1 1", "cy 1 1"]
    expect dealt_by_caller(lee, summer) == ["ann 1 1"]
    for (caller, own) in [(ann, ended), (cy, running)] {
      expect caller.send(Server.desk.mine(spring)).prospects.map(it => it.id).sorted()
        == own.map(it => it.id).sorted()
    }

    expect cy.send(Server.campaigns.list()).any(it => it.id == spring and it.running == 2)
    expect cy.send(Server.call_log.log(spring, running[0].id, Seen.of(1), :yes, ""))

    untaken = table_of(lee, spring).filter(it => it.progress is :untaken)
    for prospect_id in [running[1].id, untaken[0].id, "nobody"] {
      expect ann.send(Server.call_log.sheet(spring, prospect_id)) fails e
        and e.kind is :not_found
        and e.message == "That prospect isn't on your list."
      expect ann.send(Server.call_log.log(spring, prospect_id, Seen.of(1), :yes, "")) fails e
        and e.kind is :not_found
        and e.message == "That prospect isn't on your list."
    }
  })
}

test "a hand-over that can't be made changes nothing, and the lead is told why" with scenarios {
  play(() => {
    ((lee, id), (ann, ann_id), (bo, bo_id)) = (opened(2), invited("ann"), invited("bo"))
    ((_, max_id), (_, di_id)) = (invited("max", :lead), invited("di"))
    lee.send(Server.people.set_disabled(di_id, true))
    lee.send(Server.people.invite("ed", "ed@example.com", :caller))
    ed_id = copy lee.send(Server.people.list()).filter(it => it.is_invited)[0].id
    _ = call_two(ann, id)
    as_it_was = table_of(lee, id)

    for (to_id, reason) in [
      (ann_id, "They're already with ann. Choose another caller."),
      (max_id, "max is a lead, and leads don't make calls."),
      (di_id, "di is disabled. Choose another caller."),
      (ed_id, "ed hasn't accepted their invitation yet."),
      (Text(""), "That person has no account. Choose another caller."),
    ] {
      expect handing(lee, id, ann_id, to_id, 2) == reason
    }

    expect handing(lee, id, bo_id, ann_id, 0)?.contains("nobody to move") == true
    expect handing(lee, id, ann_id, bo_id, 1)?.contains("has changed") == true
    expect handing(lee, "none", ann_id, bo_id, 2) == "That campaign has been deleted."
    request = Server.hand_overs.hand_over(id, ann_id, bo_id, Seen.of(2))
    for (outsider, status) in [(ann, 403), (bo, 403), (anonymous(), 401)] {
      expect outsider.post_call(request).status() == status
    }

    expect table_of(lee, id) == as_it_was
    wait(48h)
    expect handing(lee, id, ann_id, bo_id, 2)?.contains("nobody to move") == true
  })
}

// ## Balance

// Opens campaigns until `deal` comes out as a test needs, since a coin picks the versions.
fn campaign_where(lead: TestClient, deal: fn(Text) -> Bool) -> Text {
  loop {
    id = open_campaign(lead, 6)
    if deal(id) { return id }
  }
}

fn unbalanced(name: Str, ahead: Version?) -> Text {
  totals = if ahead == :a { "2 of A and 0 of B" } else { "0 of A and 2 of B" }
  "That would leave {name} with {totals}, so nobody was moved. A caller's totals can differ by at most one."
}

test "a hand-over that would take the new caller out of balance is refused" with scenarios {
  play(() => {
    ((lee, _), (ann, ann_id), (bo, bo_id)) = (opened(0), invited("ann"), invited("bo"))
    id = campaign_where(
      lee,
      it => called_by(ann, it, :no).version == called_by(bo, it, :no).version,
    )
    as_it_was = table_of(lee, id)
    ahead = ann.send(Server.desk.mine(id)).prospects[0].version
    expect handing(lee, id, ann_id, bo_id, 1) == unbalanced("bo", ahead)
    expect table_of(lee, id) == as_it_was

    // Bo's next take makes room, and the one after the hand-over evens him up again.
    _ = called_by(bo, id, :no)
    expect handing(lee, id, ann_id, bo_id, 1) is none
    expect taken_by(bo, id).version != ahead and dealt_by_caller(lee, id) == ["bo 2 2"]
  })
}

test "a hand-over that would leave the former caller out of balance is refused" with scenarios {
  play(() => {
    ((lee, _), (ann, ann_id), (bo, bo_id)) = (opened(0), invited("ann"), invited("bo"))
    (_, cy_id) = invited("cy")
    id = campaign_where(
      lee,
      it => called_by(ann, it, :no).version == called_by(bo, it, :no).version,
    )
    ahead = ann.send(Server.desk.mine(id)).prospects[0].version
    wait(24h)
    _ = called_by(ann, id, :no)
    expect handing(lee, id, bo_id, ann_id, 1) is none

    // Both of one version have now ended, and only Ann's one of the other would move.
    wait(24h)
    expect handing(lee, id, ann_id, cy_id, 1) == unbalanced("ann", ahead)
  })
}

test "a caller who is handed a prospect with no result owes that as well as their own"
    with scenarios {
  play(() => {
    ((lee, _), (ann, ann_id), (bo, bo_id)) = (opened(0), invited("ann"), invited("bo"))
    id = campaign_where(lee, it => taken_by(ann, it).version != taken_by(bo, it).version)
    expect handing(lee, id, ann_id, bo_id, 1) is none
    owed = bo.send(Server.desk.mine(id)).prospects
    expect owed.size == 2
    for prospect in if each(false, true) { owed.reversed() } else { owed } {
      expect refusal(bo, id)?.starts_with("Log a result") == true
      call_log.log_as(bo, id, prospect.id, :no)
    }

    expect refusal(bo, id) is none
  })
}
