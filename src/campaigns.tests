import test_tabs { css }
import server/scenarios { TestClient, wait }
import ./account { joined }
import ./desk { opened, taken_by }
import ./main { play }
import ./people { invited }
import ./records { Pitch }

pub const spring = Setup {
  name: "Spring demos",
  terms: Terms {
    a: Pitch { title: "Savings", script: "Hi [name], it's [caller]. [company] could pay less." },
    b: Pitch { title: "Question", script: "Hi [name], it's [caller]. What slows [company] down?" },
    waiting_days: 2,
  },
}

// Returns a lead called Lee, and the id of the campaign that they've written.
pub fn drafted() -> (TestClient, Text) {
  (lee, _) = invited("lee", :lead)
  id = lee.send(Server.campaigns.create(spring))
  (lee, id)
}

fn stages_shown_to(person: TestClient) -> List<Stage> {
  person.send(Server.campaigns.list()).map(it => it.stage)
}

test "a caller sees a campaign only once it's open, and never both pitches" with scenarios {
  play(() => {
    ((lee, id), ann) = (drafted(), joined("ann"))
    expect stages_shown_to(lee) == [:draft] and stages_shown_to(ann).is_empty()
    expect ann.send(Server.campaigns.summary(id)) fails e and e.kind is :not_found

    lee.send(Server.campaigns.open(id, Seen.of(spring.terms)))
    expect stages_shown_to(ann) == [:open]
    expect ann.send(Server.campaigns.setup(id)) fails e and e.kind is :forbidden

    lee.send(Server.campaigns.pause(id))
    expect stages_shown_to(ann).is_empty()
  })
}

test "a campaign that has been edited isn't opened or deleted from a page that's behind"
    with scenarios {
  play(() => {
    (lee, id) = drafted()
    as_it_was = lee.send(Server.campaigns.summary(id))
    longer = Setup { ..spring, terms: Terms { ..spring.terms, waiting_days: 30 } }
    _ = lee.send(Server.campaigns.update(id, Edit.of(spring, longer)))

    expect lee.send(Server.campaigns.open(id, Seen.of(spring.terms))) fails e
      and e.code == "changed_elsewhere"
    expect lee.send(Server.campaigns.delete(Seen.of(as_it_was))) fails e
      and e.code == "changed_elsewhere"
    expect stages_shown_to(lee) == [:draft]
  })
}

// ## Through the page

test "a lead writes a campaign, mends a mistake, edits it and opens it" with scenarios, test_tabs {
  play(() => {
    (lee, _) = invited("lee", :lead)
    tab = lee.open_tab("/")
    expect tab.is_visible("1. Write two pitches")
    tab.click("New campaign")
    tab.type("Campaign name", "Spring demos")
    tab.type("Title for A", "Savings")
    tab.type("What callers say in A", spring.terms.a.script)
    tab.type("Title for B", "Qeustion")
    tab.type("What callers say in B", spring.terms.b.script)
    tab.type("Days to say yes", "0")
    tab.click("Create campaign")
    expect tab.is_visible("Choose from 1 to 365 days.")
    tab.type("Days to say yes", "2")
    tab.click("Create campaign")

    tab.click("Pitches")
    tab.type("Title for B", "Question")
    tab.click("Save")
    id = copy lee.send(Server.campaigns.list())[0].id
    expect lee.send(Server.campaigns.setup(id)) == spring

    tab.click("Open to callers")
    tab.click("Open it")
    expect stages_shown_to(lee) == [:open]
    tab.click("Pause")
    expect tab.is_visible("Draft")
  })
}

test "a lead who opens a campaign with an unsaved pitch is told to save it"
    with scenarios, test_tabs {
  play(() => {
    (lee, id) = drafted()
    tab = lee.open_tab("/campaigns/{id}/pitches")
    tab.type("What callers say in A", "Second thoughts")
    tab.click("Open to callers")
    expect not tab.is_visible("Open it")
    expect tab.has_text(css("body"), "Save your changes first")
    tab.click("Save")
    tab.click("Open to callers")
    tab.click("Open it")
    expect stages_shown_to(lee) == [:open]
  })
}

const term_fields: [Str] = [
  "Days to say yes",
  "Title for A",
  "What callers say in A",
  "Title for B",
  "What callers say in B",
]

type AfterTyping = nothing | save | reload

test "a campaign opens just when the terms on the lead's screen are the saved ones"
    with scenarios, test_tabs {
  set_time_limit(120s)
  play(() => {
    (lee, id) = drafted()
    tab = lee.open_tab("/campaigns/{id}/pitches")
    tab.type(term_fields[each(0..term_fields.size)], "30")
    match each(AfterTyping.nothing, AfterTyping.save, AfterTyping.reload) {
      :nothing => {}
      :save => tab.click("Save")
      :reload => tab.reload()
    }

    shown = term_fields.map(field => tab.value(field))
    tab.click("Open to callers")
    if tab.is_visible("Open it") { tab.click("Open it") }

    terms = lee.send(Server.campaigns.setup(id)).terms
    saved: List<Text> = [
      "{terms.waiting_days}",
      terms.a.title,
      terms.a.script,
      terms.b.title,
      terms.b.script,
    ]
    expect (stages_shown_to(lee) == [:open]) == (shown == saved)
  })
}

test "a lead deletes a campaign that nobody has been dealt from" with scenarios, test_tabs {
  play(() => {
    (lee, id) = drafted()
    tab = lee.open_tab("/campaigns/{id}/pitches")
    tab.click("Delete campaign")
    tab.click("Delete")
    expect tab.address() == "/" and stages_shown_to(lee).is_empty()
  })
}

test "open campaigns are listed first, and then the newest" with scenarios, test_tabs {
  play(() => {
    (lee, id) = drafted()
    for name in ["Summer", "Fall"] {
      _ = lee.send(Server.campaigns.create(Setup { ..spring, name }))
    }

    lee.send(Server.campaigns.open(id, Seen.of(spring.terms)))
    expect lee.open_tab("/").texts(css("li h2")) == ["Spring demos", "Fall", "Summer"]
  })
}

test "a lead whose edit is overtaken by the first deal is told, and shown the real pitch"
    with scenarios, test_tabs {
  play(() => {
    ((lee, id), ann) = (opened(1), joined("ann"))
    tab = lee.open_tab("/campaigns/{id}/pitches")
    tab.type("What callers say in A", "Second thoughts")
    tab.set_network(:late_request(2s))
    tab.click("Save")
    _ = taken_by(ann, id)
    wait(5s)

    expect tab.has_text(css("body"), "the pitches and the waiting period can't change now")
    expect tab.value("What callers say in A") == spring.terms.a.script
    expect tab.attribute("What callers say in A", "readonly") is not none
    expect not tab.is_visible("Delete campaign")

    tab.set_network(:ok)
    tab.type("Campaign name", "Renamed")
    tab.click("Save name")
    expect lee.send(Server.campaigns.setup(id)) == Setup { ..spring, name: "Renamed" }
  })
}
