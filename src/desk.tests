import calls { Edit, Seen }
import tasks
import server/scenarios { TestClient, wait }
import ./account { joined }
import ./campaigns { drafted, Setup, spring }
import ./main { play }
import ./people { invited }
import ./prospects { numbered }
import ./records { Terms }

// Returns Lee, and the id of an open campaign that has this many prospects.
pub fn opened(count: Size) -> (TestClient, Text) {
  (lee, _) = invited("lee", :lead)
  id = open_campaign(lee, count)
  (lee, id)
}

pub fn open_campaign(lead: TestClient, count: Size) -> Text {
  id = lead.send(Server.campaigns.create(spring))
  _ = lead.send(Server.prospects.add(id, numbered(count)))
  lead.send(Server.campaigns.open(id, Seen.of(spring.terms)))
  id
}

// Has a caller take a prospect, and returns them as they're shown on the desk.
pub fn taken_by(caller: TestClient, id: Str) -> Prospect {
  prospect_id = caller.send(Server.desk.take_next(id))
  shown = caller.send(Server.desk.mine(id)).prospects
  shown.first_where(it => it.id == prospect_id) else panic("they aren't on the desk")
}

fn refusal(caller: TestClient, id: Str) -> Text? {
  _ = caller.send(Server.desk.take_next(id)) catch e { return "{e.message}" }
  none
}

test "a caller's first prospect may be anyone on the list, with either version" with scenarios {
  play(() => {
    ((lee, _), ann) = (drafted(), joined("ann"))
    var draws = Set<(Text, Version?)>()
    for _ in 0..80 {
      first = taken_by(ann, open_campaign(lee, 2))
      draws.add((first.contact.name, first.version))
      if draws.size == 4 { break }
    }

    expect draws.size == 4
  })
}

test "whoever can't take a prospect is told why" with scenarios {
  play(() => {
    ((lee, id), ann, bo) = (opened(1), joined("ann"), joined("bo"))
    expect refusal(lee, id) == "Leads can see the whole list, so only callers take from it."
    expect refusal(ann, id) is none
    expect refusal(ann, id) == "Log a result for your latest prospect before you take another."
    expect refusal(bo, id) == "There's nobody left to take."

    lee.send(Server.campaigns.pause(id))
    expect refusal(ann, id) == "This campaign is paused. You can still log results."
    expect refusal(bo, id) == "That campaign has been paused or deleted."
  })
}

test "a prospect who was never called stops holding their caller up when time runs out"
    with scenarios {
  play(() => {
    ((_, id), ann) = (opened(2), joined("ann"))
    _ = taken_by(ann, id)
    wait(48h)
    expect refusal(ann, id) is none
  })
}

test "five callers race for three prospects, and each prospect goes to just one" with scenarios {
  play(() => {
    (_, id) = opened(3)
    callers = ["ann", "bo", "cy", "di", "ed"].map(name => joined(name))
    simulate(only: [], () => {
      replies = tasks.map_index(callers.size, i => callers[i].post_call(Server.desk.take_next(id)))
      expect replies.count(reply => reply.status() == 200) == 3
    })

    taken = callers.flat_map(caller => caller.send(Server.desk.mine(id)).prospects)
    expect taken.map(it => Text(it.contact.name)).sorted()
      == ["Prospect 1", "Prospect 2", "Prospect 3"]
  })
}

test "a caller who asks from several tabs at once gets one prospect" with scenarios {
  play(() => {
    ((_, id), ann) = (opened(3), joined("ann"))
    _ = simulate(only: [], () => tasks.map_index(3, _ => ann.post_call(Server.desk.take_next(id))))
    expect ann.send(Server.desk.mine(id)).prospects.size == 1
  })
}

test "a prospect is dealt once, even if the server crashes or its disk fails" with scenarios {
  play(() => {
    ((_, id), ann) = (opened(3), joined("ann"))
    same_call = ann.with_header("idempotency-key", "first-take")
    _ = simulate(() => same_call.post_call(Server.desk.take_next(id)))
    prospect_id = same_call.send(Server.desk.take_next(id))
    expect ann.send(Server.desk.mine(id)).prospects.map(it => it.id) == [prospect_id]
  })
}

test "after a deal, a lead can't remove the prospect or the campaign, or change the terms"
    with scenarios {
  play(() => {
    ((lee, id), ann) = (opened(3), joined("ann"))
    everyone = lee.send(Server.prospects.list(id)).map(it => it.id)
    name = taken_by(ann, id).contact.name

    expect lee.send(Server.prospects.remove(id, everyone)) fails e
      and e.message == "{name} has been taken by a caller and has to stay, so nobody was removed."
    expect lee.send(Server.prospects.list(id)).size == 3

    expect lee.send(
      Server.campaigns.delete(Seen.of(lee.send(Server.campaigns.summary(id))))
    ) fails e and e.message.contains("can only be paused")

    swapped = Setup {
      ..spring,
      terms: Terms { ..spring.terms, a: spring.terms.b, b: spring.terms.a },
    }

    expect lee.send(Server.campaigns.update(id, Edit.of(spring, swapped))) fails e
      and e.message.contains("can't change now")
    renamed = Setup { ..spring, name: "Renamed" }
    expect lee.send(Server.campaigns.update(id, Edit.of(spring, renamed))) == renamed
  })
}
