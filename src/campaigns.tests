import server/scenarios { TestClient }
import ./account { joined }
import ./main { play }
import ./people { invited }
import ./records { Pitch }

pub const spring = Setup {
  name: "Spring demos",
  terms: Terms {
    a: Pitch { title: "Savings", script: "Hi [name], it's [caller]. [company] could pay less." },
    b: Pitch { title: "Question", script: "Hi [name], it's [caller]. What slows [company] down?" },
    waiting_days: 2,
  },
}

// Returns a lead called Lee, and the id of the campaign that they've written.
pub fn drafted() -> (TestClient, Text) {
  (lee, _) = invited("lee", :lead)
  id = lee.send(Server.campaigns.create(spring))
  (lee, id)
}

fn stages_shown_to(person: TestClient) -> List<Stage> {
  person.send(Server.campaigns.list()).map(it => it.stage)
}

test "a caller sees a campaign only once it's open, and never both pitches" with scenarios {
  play(() => {
    ((lee, id), ann) = (drafted(), joined("ann"))
    expect stages_shown_to(lee) == [:draft] and stages_shown_to(ann).is_empty()
    expect ann.send(Server.campaigns.summary(id)) fails e and e.kind is :not_found

    lee.send(Server.campaigns.open(id, Seen.of(spring.terms)))
    expect stages_shown_to(ann) == [:open]
    expect ann.send(Server.campaigns.setup(id)) fails e and e.kind is :forbidden

    lee.send(Server.campaigns.pause(id))
    expect stages_shown_to(ann).is_empty()
  })
}

test "a campaign that has been edited isn't opened or deleted from a page that's behind"
    with scenarios {
  play(() => {
    (lee, id) = drafted()
    as_it_was = lee.send(Server.campaigns.summary(id))
    longer = Setup { ..spring, terms: Terms { ..spring.terms, waiting_days: 30 } }
    _ = lee.send(Server.campaigns.update(id, Edit.of(spring, longer)))

    expect lee.send(Server.campaigns.open(id, Seen.of(spring.terms))) fails e
      and e.code == "changed_elsewhere"
    expect lee.send(Server.campaigns.delete(Seen.of(as_it_was))) fails e
      and e.code == "changed_elsewhere"
    expect stages_shown_to(lee) == [:draft]
  })
}
