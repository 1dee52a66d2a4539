import tasks
import server/scenarios { TestClient, anonymous, kill, start }
import ../share/phone { Number, NumberStyle }
import ./account { joined, signed_in }
import ./campaigns { drafted }
import ./main { play }

pub fn pasted(lead: TestClient, phones: [Phone]) -> Int {
  lead.send(Server.do_not_call.paste(phones))
}

fn entries(lead: TestClient) -> List<ShownEntry> { lead.send(Server.do_not_call.list()) }

fn numbers(lead: TestClient) -> List<Text> { entries(lead).map(it => it.phone) }

test "a number is listed once, as it was first written, and the newest comes first" with scenarios {
  play(() => {
    (lee, _) = drafted()
    for number in Number.all {
      spellings: List<Phone> = NumberStyle.all.map(it => Phone(number.written(it)))
      expect pasted(lee, spellings[1..]) == 1
      kill()
      start([])
      expect pasted(lee, spellings) == 0
    }

    expect numbers(lee) == ["(415) 655-0101", "(415) 555-0102", "(415) 555-0101"]
    expect entries(lee).all(it => it.listed_by == "lee")
  })
}

test "the server refuses a whole paste that has a rounded number" with scenarios {
  play(() => {
    (lee, _) = drafted()
    expect pasted(lee, ["555 0100", "4.47701E+11"]) fails e and e.message.contains("has rounded")
    expect numbers(lee).is_empty()
  })
}

test "of three pastes of one number at once, just one adds it" with scenarios {
  play(() => {
    admin = signed_in("admin")
    added = simulate(only: [], () => tasks.map_index(3, _ => pasted(admin, ["555 0100"])))
    expect added.sorted() == [0, 0, 1] and numbers(admin) == ["555 0100"]
  })
}

test "a caller or a visitor can't see or change the list" with scenarios {
  play(() => {
    ((lee, _), ann) = (drafted(), joined("ann"))
    _ = pasted(lee, ["555 0100"])
    listed = entries(lee)
    for (outsider, status) in [(ann, 403), (anonymous(), 401)] {
      expect outsider.post_call(Server.do_not_call.list()).status() == status
      expect outsider.post_call(Server.do_not_call.paste(["555 0101"])).status() == status
      expect outsider.post_call(Server.do_not_call.lift(listed[0].id, "Why not")).status() == status
    }

    expect entries(lee) == listed
  })
}

test "a lifted entry stays, and listing its number again makes a new one" with scenarios {
  play(() => {
    ((lee, _), admin) = (drafted(), signed_in("admin"))
    _ = pasted(lee, ["555 0100"])
    first = entries(lee)[0].id
    admin.send(Server.do_not_call.lift(first, "A typo"))
    expect pasted(lee, ["415 555 0100"]) == 1

    expect lee.send(Server.do_not_call.lift(first, "Again")) fails e
      and e.message == "That entry has already been lifted."
    expect lee.send(Server.do_not_call.lift("none", "Again")) fails e and e.kind is :not_found
    expect entries(lee).map(it => "{it.phone}|{it.listed_by}|{it.lifted_by}|{it.reason}")
      == ["415 555 0100|lee||", "555 0100|lee|{admin.send(Server.account.my_name())}|A typo"]
  })
}

test "a reason has up to 200 characters, and isn't blank" {
  expect Reason.of("é".repeat(200)) is not none
  expect Reason.of("é".repeat(201)) is none and Reason.of(each("", " \u{a0}")) is none
}
