import calls { Edit, Seen }
import tasks
import test_tabs { css }
import server/scenarios { TestClient, wait }
import ./account { joined }
import ./call_log { log_as }
import ./campaigns { drafted, Setup, spring }
import ./main { play }
import ./people { invited }
import ./prospects { numbered }
import ./records { CampaignName, Contact, Outcome, Terms }

// Returns Lee, and the id of an open campaign that has this many prospects.
pub fn opened(count: Size) -> (TestClient, Text) {
  (lee, _) = invited("lee", :lead)
  id = open_campaign(lee, numbered(count))
  (lee, id)
}

pub fn open_campaign(
  lead: TestClient,
  contacts: [Contact],
  name: CampaignName = spring.name,
) -> Text {
  id = lead.send(Server.campaigns.create(Setup { ..spring, name }))
  _ = lead.send(Server.prospects.add(id, contacts))
  lead.send(Server.campaigns.open(id, Seen.of(spring.terms)))
  id
}

// Has a caller take a prospect, and returns them as they're shown on the desk.
pub fn taken_by(caller: TestClient, id: Str) -> Prospect {
  prospect_id = caller.send(Server.desk.take_next(id))
  shown = caller.send(Server.desk.mine(id)).prospects
  shown.first_where(it => it.id == prospect_id) else panic("they aren't on the desk")
}

pub fn called_by(caller: TestClient, id: Str, outcome: Outcome) -> Prospect {
  taken = taken_by(caller, id)
  log_as(caller, id, taken.id, outcome)
  taken
}

pub fn refusal(caller: TestClient, id: Str) -> Text? {
  _ = caller.send(Server.desk.take_next(id)) catch e { return "{e.message}" }
  none
}

test "a caller's first prospect may be anyone on the list, with either version" with scenarios {
  play(() => {
    ((lee, _), ann) = (drafted(), joined("ann"))
    var draws = Set<(Text, Version?)>()
    for _ in 0..80 {
      first = taken_by(ann, open_campaign(lee, numbered(2)))
      draws.add((first.contact.name, first.version))
      if draws.size == 4 { break }
    }

    expect draws.size == 4
  })
}

// A fair draw fails this less than once in ten million runs.
test "a caller's later prospects come in no order, and the coin is tossed for each pair"
    with scenarios {
  set_time_limit(120s)
  play(() => {
    ((_, id), ann) = (opened(64), joined("ann"))
    var taken = List<Prospect>()
    for _ in 0..64 { taken.push(called_by(ann, id, :no)) }

    phones = taken.map(it => it.contact.phone)
    expect phones.sorted() == numbered(64).map(it => it.phone)
    var steps_down_the_list = 0, pairs_begun_by_a = 0, repeated_tosses = 0
    for i in 1..64 {
      if phones[i - 1] < phones[i] { steps_down_the_list += 1 }
    }

    for i in 0..64 by 2 {
      if taken[i].version == :a { pairs_begun_by_a += 1 }
      if i > 0 and taken[i].version == taken[i - 2].version { repeated_tosses += 1 }
    }

    expect 16 <= steps_down_the_list <= 47
    expect 1 < pairs_begun_by_a < 31 and repeated_tosses > 0
  })
}

test "whoever can't take a prospect is told why" with scenarios {
  play(() => {
    ((lee, id), ann, bo) = (opened(1), joined("ann"), joined("bo"))
    expect refusal(lee, id) == "Leads can see the whole list, so only callers take from it."
    expect refusal(ann, id) is none
    expect refusal(ann, id) == "Log a result for your latest prospect before you take another."
    expect refusal(bo, id) == "There's nobody left to take."

    lee.send(Server.campaigns.pause(id))
    expect refusal(ann, id) == "Your lead has stopped dealing. You can still log results."
    expect refusal(bo, id) == "That campaign has been paused or deleted."
  })
}

test "a prospect who was never called stops holding their caller up when time runs out"
    with scenarios {
  play(() => {
    ((_, id), ann) = (opened(2), joined("ann"))
    _ = taken_by(ann, id)
    wait(48h)
    expect refusal(ann, id) is none
  })
}

test "five callers race for three prospects, and each prospect goes to just one" with scenarios {
  play(() => {
    (_, id) = opened(3)
    callers = ["ann", "bo", "cy", "di", "ed"].map(name => joined(name))
    simulate(only: [], () => {
      replies = tasks.map_index(callers.size, i => callers[i].post_call(Server.desk.take_next(id)))
      expect replies.count(reply => reply.status() == 200) == 3
    })

    taken = callers.flat_map(caller => caller.send(Server.desk.mine(id)).prospects)
    expect taken.map(it => Text(it.contact.name)).sorted()
      == ["Prospect 1", "Prospect 2", "Prospect 3"]
  })
}

test "a caller who asks from several tabs at once gets one prospect" with scenarios {
  play(() => {
    ((_, id), ann) = (opened(3), joined("ann"))
    _ = simulate(only: [], () => tasks.map_index(3, _ => ann.post_call(Server.desk.take_next(id))))
    expect ann.send(Server.desk.mine(id)).prospects.size == 1
  })
}

test "a prospect is dealt once, even if the server crashes or its disk fails" with scenarios {
  play(() => {
    ((_, id), ann) = (opened(3), joined("ann"))
    same_call = ann.with_header("idempotency-key", "first-take")
    _ = simulate(() => same_call.post_call(Server.desk.take_next(id)))
    prospect_id = same_call.send(Server.desk.take_next(id))
    expect ann.send(Server.desk.mine(id)).prospects.map(it => it.id) == [prospect_id]
  })
}

test "after a deal, a lead can't remove the prospect or the campaign, or change the terms"
    with scenarios {
  play(() => {
    ((lee, id), ann) = (opened(3), joined("ann"))
    everyone = lee.send(Server.prospects.list(id)).map(it => it.id)
    name = taken_by(ann, id).contact.name

    expect lee.send(Server.prospects.remove(id, everyone)) fails e
      and e.message == "{name} has been taken by a caller and has to stay, so nobody was removed."
    expect lee.send(Server.prospects.list(id)).size == 3

    expect lee.send(
      Server.campaigns.delete(Seen.of(lee.send(Server.campaigns.summary(id))))
    ) fails e and e.message.contains("can only be paused")

    swapped = Setup {
      ..spring,
      terms: Terms { ..spring.terms, a: spring.terms.b, b: spring.terms.a },
    }

    expect lee.send(Server.campaigns.update(id, Edit.of(spring, swapped))) fails e
      and e.message.contains("can't change now")
    renamed = Setup { ..spring, name: "Renamed" }
    expect lee.send(Server.campaigns.update(id, Edit.of(spring, renamed))) == renamed
  })
}

// ## Through the page

test "a caller sees a name and a pitch only after taking them, and then logs the call"
    with scenarios, test_tabs {
  play(() => {
    ((_, id), ann) = (opened(1), joined("ann"))
    tab = ann.open_tab("/")
    tab.click("Spring demos")
    expect tab.is_visible("2 days to say yes · 1 left to take")
    expect ["Prospect 1", "Savings", "Question"].all(word => not tab.screen().contains(word))

    tab.click("Take a prospect")
    is_a = ann.send(Server.desk.mine(id)).prospects[0].version == :a
    expect tab.texts(css("h3 span"))
      == if is_a { ["A", "Version A: Savings"] } else { ["B", "Version B: Question"] }
    expect tab.is_visible("Hi Prospect 1, it's ann. Acme could pay less.") == is_a
    expect tab.texts(css("aside .mark")) == [if is_a { "A" } else { "B" }]
    expect tab.has_text(css("aside"), "until Mar 3, 9:00")
    expect tab.attribute("555 0001", "href") == "tel:5550001"
    expect tab.has_text(css(".standing"), "logged before Mar 3, 2027, 9:00")

    tab.click("Close")
    expect not tab.is_visible("Take a prospect")
    tab.click("Go to Prospect 1")
    tab.click("Said yes")
    tab.click("Log call")
    expect tab.is_visible("Logged for Prospect 1: Said yes.")
    expect tab.is_visible("There's nobody left to take.")
  })
}

test "a caller's prospects are in piles, with the most urgent follow-up first"
    with scenarios, test_tabs {
  play(() => {
    ((_, id), ann) = (opened(9), joined("ann"))
    _ = taken_by(joined("bo"), id)
    ended = called_by(ann, id, :undecided).contact
    wait(24h)
    urgent = called_by(ann, id, :not_reached).contact
    wait(25h)
    [agreed, declined, unsure] = [Outcome.yes, :no, :undecided].map(
      it => called_by(ann, id, it).contact
    ) else panic("there are three")

    tab = ann.open_tab("/")
    expect tab.texts(css("dd")) == ["3", "4", "1"]
    tab.click("Spring demos")
    expect tab.texts(css("aside strong")) == [urgent.name, unsure.name]
    tab.click("Answered (2)")
    expect tab.texts(css("aside strong")) == [declined.name, agreed.name]
    expect tab.texts(css("aside .badge")) == ["Said no", "Said yes"]
    tab.click("Ended (1)")
    expect tab.texts(css("aside strong")) == [ended.name]
    tab.type("Search", agreed.phone.replace(" ", ""))
    expect tab.texts(css("aside strong")) == [agreed.name]
  })
}

test "each empty pile says why, and so does a search that finds nobody" with scenarios, test_tabs {
  play(() => {
    ((_, id), ann) = (opened(1), joined("ann"))
    tab = ann.open_tab("/desk/{id}")
    for (pile, words) in [
      ("Follow up", "There's nobody to follow up."),
      ("Answered", "A yes or a no stays here until its time ends."),
      ("Ended", "Nobody's time has ended yet."),
      ("Do not call", "None of your prospects is on the do-not-call list."),
    ] {
      tab.click("{pile} (0)")
      expect tab.texts(css("aside .empty")) == [words]
    }

    tab.type("Search", "zzz")
    expect tab.texts(css("aside .empty")) == ["None of your prospects match that."]
  })
}

test "a caller finds someone who rings back, by the number that their phone shows"
    with scenarios, test_tabs {
  play(() => {
    ((_, id), ann) = (opened(2), joined("ann"))
    for _ in 0..2 { _ = called_by(ann, id, :not_reached) }
    tab = ann.open_tab("/desk/{id}")
    tab.type("Search", "(415) 555-0002")
    expect tab.texts(css("aside strong")) == ["Prospect 2"]
  })
}

test "one press takes one prospect or logs one call, whatever the network does"
    with scenarios, test_tabs {
  play(() => {
    ((_, id), ann) = (opened(3), joined("ann"))
    tab = ann.open_tab("/desk/{id}")
    tab.set_network(each(:lost_request(1), :lost_reply(1), :repeat(5s)))
    tab.click("Take a prospect")
    wait(45s)
    tab.click("Said no")
    tab.set_network(:lost_reply(1))
    tab.click("Log call")
    wait(45s)

    [taken] = ann.send(Server.desk.mine(id)).prospects else panic("not just one was taken")
    expect ann.send(Server.call_log.sheet(id, taken.id)).history.size == 1
    expect tab.is_visible("Take a prospect")
  })
}

test "a caller whose press is overtaken by a pause is told so" with scenarios, test_tabs {
  play(() => {
    ((lee, id), ann) = (opened(3), joined("ann"))
    _ = called_by(ann, id, :no)
    tab = ann.open_tab("/desk/{id}")
    tab.set_network(:late_request(2s))
    tab.click("Take a prospect")
    lee.send(Server.campaigns.pause(id))
    wait(10s)
    expect tab.is_visible("Your lead has stopped dealing. You can still log results.")
    expect ann.send(Server.desk.mine(id)).prospects.size == 1
  })
}
