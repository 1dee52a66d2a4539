import calls { Seen }
import server/scenarios { TestClient, stored_rows }
import ./campaigns { drafted }
import ./main { play }

// They're called "Prospect 1" and so on.
pub fn numbered(count: Size) -> List<Contact> {
  List.filled_by(count, i => Contact {
    name: "Prospect {i + 1}",
    phone: "555 {(i + 1).zero_pad(4)}",
    company: "Acme",
  })
}

fn names(lead: TestClient, id: Str) -> List<Text> {
  lead.send(Server.prospects.list(id)).map(it => Text(it.contact.name))
}

test "nobody is listed twice, however their name and number are written" with scenarios {
  play(() => {
    (lee, id) = drafted()
    zoe = Contact { name: "Zoë Hart", phone: "020 7946 0101" }
    expect lee.send(Server.prospects.add(id, [zoe, zoe])) == 1

    again = Contact { name: " ZOË  hart", phone: "+44 (20) 7946-0101" }
    colleague = Contact { name: "Raj Rao", phone: "020 7946 0101" }
    namesake = Contact { name: "Zoë Hart", phone: "020 7946 0999" }
    expect lee.send(Server.prospects.add(id, [again, colleague, namesake])) == 2
    expect names(lee, id) == ["Zoë Hart", "Raj Rao", "Zoë Hart"]
  })
}

test "a list that would be too long isn't added in part" with scenarios {
  set_time_limit(120s)
  play(() => {
    (lee, id) = drafted()
    expect lee.send(Server.prospects.add(id, numbered(5_001))) fails e
      and e.message == "A campaign can have up to 5,000 prospects, so none were added."
    expect names(lee, id).is_empty()
  })
}

test "a deleted campaign leaves no prospects behind, and can't be given more" with scenarios {
  play(() => {
    (lee, id) = drafted()
    _ = lee.send(Server.prospects.add(id, numbered(2)))
    lee.send(Server.campaigns.delete(Seen.of(lee.send(Server.campaigns.summary(id)))))
    expect lee.send(Server.prospects.add(id, numbered(2))) fails e and e.kind is :not_found
    expect stored_rows("prospects").is_empty()
  })
}
