import calls { Seen }
import tasks
import test_tabs { BrowserTab, css }
import server/scenarios { TestClient, anonymous, kill, start, wait }
import ../share/phone { Number, NumberStyle }
import ./account { joined, signed_in }
import ./call_log { log_as }
import ./campaigns { drafted }
import ./desk { called_by, open_campaign, opened, refusal, taken_by }
import ./main { play }
import ./people { invited }
import ./prospects { numbered, Prospect }
import ./records { Contact, Outcome }
import ./results
import ./tables {
  check_each_word_finds_its_rows, downloaded, found_by, phone_cells, search_for, toggle,
}

pub fn pasted(lead: TestClient, phones: [Phone]) -> Int {
  lead.send(Server.do_not_call.paste(phones))
}

fn entries(lead: TestClient) -> List<ShownEntry> { lead.send(Server.do_not_call.list()) }

fn numbers(lead: TestClient) -> List<Text> { entries(lead).map(it => it.phone) }

test "a number is listed once, as it was first written, and the newest comes first" with scenarios {
  play(() => {
    (lee, _) = drafted()
    for number in Number.all {
      spellings: List<Phone> = NumberStyle.all.map(it => Phone(number.written(it)))
      expect pasted(lee, spellings[1..]) == 1
      kill()
      start([])
      expect pasted(lee, spellings) == 0
    }

    expect numbers(lee) == ["(415) 655-0101", "(415) 555-0102", "(415) 555-0101"]
    expect entries(lee).all(it => it.listed_by == "lee")
  })
}

test "the server refuses a whole paste that has a rounded number" with scenarios {
  play(() => {
    (lee, _) = drafted()
    expect pasted(lee, ["555 0100", "4.47701E+11"]) fails e and e.message.contains("has rounded")
    expect numbers(lee).is_empty()
  })
}

test "of three pastes of one number at once, just one adds it" with scenarios {
  play(() => {
    admin = signed_in("admin")
    added = simulate(only: [], () => tasks.map_index(3, _ => pasted(admin, ["555 0100"])))
    expect added.sorted() == [0, 0, 1] and numbers(admin) == ["555 0100"]
  })
}

test "a caller or a visitor can't see or change the list" with scenarios {
  play(() => {
    ((lee, _), ann) = (drafted(), joined("ann"))
    _ = pasted(lee, ["555 0100"])
    listed = entries(lee)
    for (outsider, status) in [(ann, 403), (anonymous(), 401)] {
      expect outsider.post_call(Server.do_not_call.list()).status() == status
      expect outsider.post_call(Server.do_not_call.paste(["555 0101"])).status() == status
      expect outsider.post_call(Server.do_not_call.lift(listed[0].id, "Why not")).status() == status
    }

    expect entries(lee) == listed
  })
}

test "a lifted entry stays, and listing its number again makes a new one" with scenarios {
  play(() => {
    ((lee, _), admin) = (drafted(), signed_in("admin"))
    _ = pasted(lee, ["555 0100"])
    first = entries(lee)[0].id
    admin.send(Server.do_not_call.lift(first, "A typo"))
    expect pasted(lee, ["415 555 0100"]) == 1

    expect lee.send(Server.do_not_call.lift(first, "Again")) fails e
      and e.message == "That entry has already been lifted."
    expect lee.send(Server.do_not_call.lift("none", "Again")) fails e and e.kind is :not_found
    expect entries(lee).map(it => "{it.phone}|{it.listed_by}|{it.lifted_by}|{it.reason}")
      == ["415 555 0100|lee||", "555 0100|lee|{admin.send(Server.account.my_name())}|A typo"]
  })
}

test "a reason has up to 200 characters, and isn't blank" {
  expect Reason.of("é".repeat(200)) is not none
  expect Reason.of("é".repeat(201)) is none and Reason.of(each("", " \u{a0}")) is none
}

// ## Prospects who are held back

const nobody_left = "There's nobody left to take."

fn left_and_held(person: TestClient, id: Str) -> (Int, Int) {
  summary = person.send(Server.campaigns.summary(id))
  (summary.untaken, summary.held_back)
}

test "a listed number is held back in every campaign, until it's lifted" with scenarios {
  play(() => {
    ((lee, first), ann) = (opened(2), joined("ann"))
    _ = pasted(lee, ["+1 415 555 0001 x12"])
    ids = [first, open_campaign(lee, numbered(2))]
    for id in ids {
      expect left_and_held(lee, id) == (1, 1) and left_and_held(ann, id) == (1, 0)
      expect called_by(ann, id, :no).contact.name == "Prospect 2"
      expect refusal(ann, id) == nobody_left
    }

    lee.send(Server.do_not_call.lift(entries(lee)[0].id, "A typo"))
    expect ann.send(Server.campaigns.list()).map(it => it.untaken) == [1, 1]
    for id in ids { expect taken_by(ann, id).contact.name == "Prospect 1" }
  })
}

test "a take that races with a paste is either dealt first or held back" with scenarios {
  play(() => {
    ((lee, id), ann) = (opened(1), joined("ann"))
    replies = simulate(only: [], () => tasks.map_index(2, i => {
      if i == 0 { return lee.post_call(Server.do_not_call.paste(["555 0001"])) }
      ann.post_call(Server.desk.take_next(id))
    }))

    is_dealt = replies[1].status() == 200
    expect numbers(lee) == ["555 0001"] and (is_dealt or replies[1].contains("nobody left"))
    expect left_and_held(lee, id) == (0, if is_dealt { 0 } else { 1 })
  })
}

test "a held-back prospect is in the table, its filter and its download, and can be removed"
    with scenarios, test_tabs {
  play(() => {
    (lee, id) = opened(2)
    _ = pasted(lee, ["555 0002"])
    tab = lee.open_tab("/campaigns/{id}/prospects")
    expect tab.is_visible("2 days to say yes · 1 left to take")
    toggle(tab, "Status", "Held back")
    expect tab.texts(css("tbody td:nth-child(n+3)")) == ["555 0002", "Held back", "", "", "", ""]
    expect tab.count(css("tbody a")) == 0
    expect downloaded(tab)[1..] == ["Prospect 2|'555 0002|Acme||Held back|||||"]

    tab.click("Select Prospect 2")
    tab.click("Remove selected")
    tab.click("Remove")
    expect left_and_held(lee, id) == (1, 0) and numbers(lee) == ["555 0002"]
  })
}

test "a lead who deletes a campaign is told of its held-back prospects too"
    with scenarios, test_tabs {
  play(() => {
    (lee, id) = opened(1)
    _ = pasted(lee, ["555 0002"])
    as_it_was = lee.send(Server.campaigns.summary(id))
    _ = lee.send(Server.prospects.add(id, numbered(2)))
    expect lee.send(Server.campaigns.delete(Seen.of(as_it_was))) fails e
      and e.code == "changed_elsewhere"

    tab = lee.open_tab("/campaigns/{id}/pitches")
    tab.click("Delete campaign")
    expect tab.is_visible("Its pitches and its 2 prospects will go too.")
  })
}

// ## The leads' page

test "only a lead has the page, which starts empty" with scenarios, test_tabs {
  play(() => {
    (office, desk) = (drafted().0.open_tab("/"), joined("ann").open_tab("/"))
    office.click("Do not call")
    expect office.is_visible("No number has been listed yet.")
    expect office.texts(css("header nav [aria-current]")) == ["Do not call"]

    expect not desk.is_visible("Do not call")
    desk.visit("/do-not-call")
    expect desk.texts(css("h1")) == ["You don't have permission to do that."]
  })
}

test "a lead searches the entries, and downloads those that match" with scenarios, test_tabs {
  play(() => {
    ((lee, _), (max, _)) = (drafted(), invited("max", :lead))
    _ = pasted(lee, ["07700900123", "(415) 555-7702"])
    wait(24h)
    max.send(Server.do_not_call.lift(entries(lee)[1].id, "=A typo"))

    tab = lee.open_tab("/do-not-call")
    expect found_by(tab, "lee", phone_cells) == ["(415) 555-7702", "07700900123"]
    expect tab.texts(css("tbody small")) == ["lee", "lee", "max"]
    expect tab.texts(css(".who span")).map(it => it.first_bytes(17))
      == ["Mar 1, 2027, 9:00", "Mar 1, 2027, 9:00", "Mar 2, 2027, 9:00"]
    for search in ["+14155557702", "555 7702 x12", "5770", "in force"] {
      expect found_by(tab, search, phone_cells) == ["(415) 555-7702"]
    }

    expect found_by(tab, "+14155557703", phone_cells).is_empty()
    expect found_by(tab, each("typo max", "+44 7700 900123"), phone_cells) == ["07700900123"]
    lifted = entries(lee)[1]
    lifted_at = lifted.lifted_at else panic("it was lifted")
    expect downloaded(tab) == [
      "Phone|Listed by|Listed|Prospect|Campaign|Lifted by|Lifted|Reason",
      "'07700900123|lee|{lifted.listed_at}|||max|{lifted_at}|'=A typo",
    ]
  })
}

test "a search by number finds lifted entries too, and the Status filter narrows it"
    with scenarios, test_tabs {
  play(() => {
    (lee, _) = drafted()
    _ = pasted(lee, ["415 555 0100", "415 555 0101"])
    lee.send(Server.do_not_call.lift(entries(lee)[1].id, "A typo"))
    _ = pasted(lee, ["555-0100"])

    tab = lee.open_tab("/do-not-call")
    expect found_by(tab, "+1 (212) 555-0100", phone_cells) == ["555-0100", "415 555 0100"]
    toggle(tab, "Status", "Lifted")
    expect tab.texts(css(phone_cells)) == ["415 555 0100"]
    lifted = entries(lee)[2]
    lifted_at = lifted.lifted_at else panic("it was lifted")
    expect downloaded(tab)[1..] == ["'415 555 0100|lee|{lifted.listed_at}|||lee|{lifted_at}|A typo"]
  })
}

test "a search for any word that an entry shows finds that entry" with scenarios, test_tabs {
  play(() => {
    ((lee, id), ann) = (opened(1), joined("ann"))
    log_as(ann, id, taken_by(ann, id).id, :no, asked_not_to_call: true)
    _ = pasted(lee, ["07700 900123"])
    wait(24h)
    lee.send(Server.do_not_call.lift(entries(lee)[0].id, "A typo"))
    check_each_word_finds_its_rows(lee.open_tab("/do-not-call"))
  })
}

test "a lead pastes numbers, and is told of those that hold back an import"
    with scenarios, test_tabs {
  play(() => {
    (lee, id) = drafted()
    _ = pasted(lee, ["(415) 555-0100"])
    tab = lee.open_tab("/do-not-call")
    tab.click("Paste numbers")
    tab.type(
      "Numbers, one to a line",
      "07700 900123\n\n+44 7700 900123\n1234\n4.47701E+11\n212 555 0100",
    )
    expect tab.texts(css(".problems p")) == [
      "Line 4 needs a phone number.",
      "Line 5 has a phone number that a spreadsheet has rounded. Enter the full number.",
    ]
    tab.click("Add 3 numbers")
    expect tab.is_visible(
      "Added 1 number. 2 were already listed or repeated. 2 lines were left out."
    )
    expect found_by(tab, "", phone_cells) == ["07700 900123", "(415) 555-0100"]

    tab.visit("/campaigns/{id}/prospects")
    tab.click("Add prospects")
    tab.type("Paste your rows", "Bo Ng,+447700900123\nAnn Li,07700 900124")
    tab.click("Add 2 prospects")
    expect tab.is_visible("Added 2 prospects. 1 is held back by the do-not-call list.")
    expect tab.texts(css("tbody td:nth-child(4)")) == ["Held back", "Not taken"]
    expect tab.is_visible("2 days to say yes · 1 left to take")
  })
}

const doubtful_paste: [Str] = [
  "415 555 0100\t2027-01-08",
  "2027-01-08 Jane 415 555 0100",
  "4155550100.0",
  "4,155,550,100",
  "415 555 0301, 415 555 0302",
  "555 0303 / 555 0304",
  "Bo Ng, +44 7700 900123 x12",
  "415.555.0110",
  "4,47701E+11",
]

test "a lead is shown the digits that each doubtful line would match, and may mend it or add anyway"
    with scenarios, test_tabs {
  play(() => {
    (lee, _) = drafted()
    id = open_campaign(lee, [Contact { name: "Jane", phone: "415 555 0100" }], name: "Summer")
    tab = lee.open_tab("/do-not-call")
    tab.click("Paste numbers")
    tab.type("Numbers, one to a line", doubtful_paste.join("\n"))
    warnings: List<Text> = [
      "Line 1 would match the digits 0270108.",
      "Line 2 would match the digits 0270108.",
      "Line 3 would match the digits 5501000.",
      "Line 4 would match the digits 4155550.",
      "Line 5 would match the digits 5550301.",
      "Line 6 would match the digits 5550304.",
      "Line 9 has a phone number that a spreadsheet has rounded. Enter the full number.",
    ]
    expect tab.texts(css(".problems p")) == warnings
    expect tab.texts(css(".problems strong")) == ["6 lines are doubtful", "1 line will be left out"]

    if each(false, true) {
      tab.type("Numbers, one to a line", "415 555 0100\n{doubtful_paste[1..].join("\n")}")
      expect tab.texts(css(".problems p")) == warnings[1..]
      tab.click("Add 8 numbers")
      expect tab.is_visible("Added 8 numbers. 5 were doubtful. 1 line was left out.")
      expect left_and_held(lee, id) == (0, 1)
    } else {
      tab.click("Add 8 numbers")
      expect tab.is_visible(
        "Added 7 numbers. 1 was already listed or repeated. 6 were doubtful. 1 line was left out."
      )
      expect numbers(lee).reversed() == [0, 2, 3, 4, 5, 6, 7].map(at => Text(doubtful_paste[at]))
      expect left_and_held(lee, id) == (1, 0)
    }
  })
}

// ## Requests on a call

const tick = "Asked not to be called again"

fn ticks_in_history(person: TestClient, id: Str, prospect_id: Str) -> List<Bool> {
  person.send(Server.call_log.sheet(id, prospect_id)).history.map(it => it.asked_not_to_call)
}

fn log_with_tick(tab: BrowserTab, outcome: Str) {
  tab.click(outcome)
  tab.click(css("label", text: tick))
  tab.click("Log call")
}

test "a request goes with any outcome, lists its number once, and outlasts later calls"
    with scenarios {
  play(() => {
    ((lee, id), ann) = (opened(1), joined("ann"))
    prospect_id = taken_by(ann, id).id
    for outcome in Outcome.all {
      person = if outcome is :yes { lee } else { ann }
      log_as(person, id, prospect_id, outcome, asked_not_to_call: true)
      expect ann.send(Server.call_log.sheet(id, prospect_id)).outcome == outcome
    }

    log_as(ann, id, prospect_id, :yes)
    expect ticks_in_history(ann, id, prospect_id) == [false, true, true, true, true]
    expect entries(lee).map(it => "{it.phone}|{it.listed_by}|{it.prospect}|{it.lifted_by}")
      == ["555 0001|lee|Prospect 1|"]
  })
}

test "a request that's refused saves no call and no entry" with scenarios {
  play(() => {
    ((lee, id), ann, bo) = (opened(1), joined("ann"), joined("bo"))
    prospect_id = called_by(ann, id, :yes).id
    expect ann.send(Server.call_log.log(id, prospect_id, Seen.of(0), :no, "", true)) fails e
      and e.code == "changed_elsewhere"
    expect bo.send(Server.call_log.log(id, prospect_id, Seen.of(1), :no, "", true)) fails e
      and e.kind is :not_found
    expect ticks_in_history(ann, id, prospect_id) == [false] and numbers(lee).is_empty()
  })
}

test "a call and its listing are saved together, even if the server crashes or its disk fails"
    with scenarios {
  set_time_limit(120s)
  play(() => {
    ((lee, id), ann) = (opened(1), joined("ann"))
    prospect_id = taken_by(ann, id).id
    request = Server.call_log.log(id, prospect_id, Seen.of(0), :no, "", true)
    is_confirmed = simulate(() => ann.send(request) catch _ { false })
    saved = (ticks_in_history(ann, id, prospect_id).size, numbers(lee).size)
    expect saved == (1, 1) or (saved == (0, 0) and not is_confirmed)
  })
}

test "a late request lists the number once it's confirmed, and the yes still counts"
    with scenarios, test_tabs {
  play(() => {
    ((lee, id), ann) = (opened(1), joined("ann"))
    prospect_id = called_by(ann, id, :yes).id
    wait(48h)
    tab = ann.open_tab("/desk/{id}/{prospect_id}")
    log_with_tick(tab, "Said no")
    expect tab.is_visible("Put Prospect 1 on the do-not-call list?")
    tab.click("Cancel")
    expect ticks_in_history(ann, id, prospect_id) == [false] and numbers(lee).is_empty()

    tab.click("Log call")
    tab.click("Log and list")
    expect tab.is_visible("Logged for Prospect 1, but their time had ended, so it doesn't count.")
    sides = lee.send(Server.results.of_campaign(id)).sides
    expect numbers(lee) == ["555 0001"] and sides.a.counted.yes + sides.b.counted.yes == 1
    tab.visit("/desk/{id}/{prospect_id}")
    expect tab.texts(css(".history .badge")) == ["Too late to count", tick]
    expect not tab.is_checked(css("input[type=checkbox]"))
  })
}

test "a lead whose request would replace a yes has to confirm both" with scenarios, test_tabs {
  play(() => {
    ((lee, id), ann) = (opened(1), joined("ann"))
    prospect_id = called_by(ann, id, :yes).id
    tab = lee.open_tab("/campaigns/{id}/prospects/{prospect_id}")
    log_with_tick(tab, "Said no")
    tab.click("Replace it")
    is_confirmed = each(true, false)
    tab.click(if is_confirmed { "Log and list" } else { "Cancel" })
    expect (ann.send(Server.call_log.sheet(id, prospect_id)).outcome == :no) == is_confirmed
    expect (numbers(lee) == ["555 0001"]) == is_confirmed
  })
}

// ## Prospects who are already dealt

const advice = "They still need a result, so log Not reached without ringing."

fn piles(tab: BrowserTab) -> Text { tab.texts(css("[role=tab]")).join(", ") }

fn unreached(lead: TestClient, id: Str) -> Int {
  lead.send(Server.results.of_campaign(id)).callers.sum(it => it.unreached_a + it.unreached_b)
}

test "a dealt prospect is marked while their number is listed, and still needs a result"
    with scenarios, test_tabs {
  play(() => {
    ((lee, _), ann) = (drafted(), joined("ann"))
    id = open_campaign(lee, [Contact { name: "Raj Rao", phone: "415 555 0101" }], name: "Summer")
    raj = taken_by(ann, id)
    _ = lee.send(Server.prospects.add(id, numbered(1)))
    tab = ann.open_tab("/desk/{id}/{raj.id}")
    following_up = "Follow up (1), Answered (0), Ended (0), Do not call (0)"
    expect piles(tab) == following_up and tab.count(css("a.phone")) == 1

    _ = pasted(lee, ["4155550101"])
    wait(5s)
    expect ann.send(Server.desk.mine(id)).prospects == [Prospect { ..raj, is_do_not_call: true }]
    expect piles(tab) == "Follow up (0), Answered (0), Ended (0), Do not call (1)"
    expect tab.texts(css(".alert strong")) == ["Do not call"] and tab.is_visible(advice)
    expect tab.is_visible("415 555 0101") and tab.count(css(".call-sheet a")) == 0
    expect refusal(ann, id) == "Log a result for your latest prospect before you take another."
    expect unreached(lee, id) == 1

    tab.click("Not reached")
    tab.click("Log call")
    expect tab.is_visible("Take a prospect") and unreached(lee, id) == 1
    tab.click("Do not call (1)")
    expect tab.texts(css("aside .badge")) == ["Do not call", "Not reached"]
    tab.click(css("aside a"))
    expect tab.count(css(".alert")) == 1 and not tab.is_visible(advice)

    lee.send(Server.do_not_call.lift(entries(lee)[0].id, "A typo"))
    wait(5s)
    expect piles(tab) == following_up and tab.count(css("a.phone")) == 1
    tab.click("Follow up (1)")
    expect tab.texts(css("aside .badge")) == ["Not reached"] and tab.count(css(".alert")) == 0
  })
}

test "a request marks another caller's ended prospect, for them and for the lead"
    with scenarios, test_tabs {
  play(() => {
    ((lee, id), ann, bo) = (opened(1), joined("ann"), joined("bo"))
    bos = taken_by(bo, id).id
    _ = lee.send(Server.prospects.add(id, numbered(2)))
    wait(48h)
    _ = called_by(bo, id, :yes)
    other = open_campaign(lee, numbered(1))
    log_as(ann, other, taken_by(ann, other).id, :no, asked_not_to_call: true)

    desk = bo.open_tab("/desk/{id}/{bos}")
    expect piles(desk) == "Follow up (0), Answered (1), Ended (0), Do not call (1)"
    expect desk.count(css(".alert")) == 1 and not desk.is_visible(advice)

    office = lee.open_tab("/campaigns/{id}/prospects")
    expect office.texts(css("tbody .badge")) == ["Do not call", "Not called", "Said yes"]
    rows = downloaded(office)
    expect rows[0].ends_with("|Time ends|Do not call")
    expect rows[1].ends_with("Z|Do not call") and rows[2].ends_with("Z|")
    search_for(office, "do not call counted")
    expect office.texts(css(".who a")) == ["Prospect 1"]
  })
}

// ## From a request to its lift

test "Jane's request in Spring holds her back in Summer, until a lead lifts it"
    with scenarios, test_tabs {
  play(() => {
    ((lee, _), (max, _)) = (invited("lee", :lead), invited("max", :lead))
    (ann, bo) = (joined("ann"), joined("bo"))
    spring_id =
      open_campaign(lee, [Contact { name: "Jane Smith", phone: "(415) 555-0100" }], name: "Spring")
    summer_id = open_campaign(
      lee,
      [
        Contact { name: "J. Smith", phone: "+1 415 555 0100 x12" },
        Contact { name: "Raj Rao", phone: "415 555 0101" },
      ],
      name: "Summer",
    )

    jane = taken_by(ann, spring_id)
    log_as(ann, spring_id, jane.id, :no, asked_not_to_call: true)
    tab = lee.open_tab("/do-not-call")
    expect found_by(tab, "jane spring", phone_cells) == ["(415) 555-0100"]
    expect tab.texts(css("tbody small")) == ["ann", "Spring"]
      and tab.has_text(css("tbody"), "Jane Smith")
    expect downloaded(tab)[1..]
      == ["'(415) 555-0100|ann|{entries(lee)[0].listed_at}|Jane Smith|Spring|||"]
    expect lee.send(Server.prospects.list(summer_id)).map(it => it.progress)
      == [:held_back, :untaken]
    expect left_and_held(lee, summer_id) == (1, 1)
    raj = called_by(bo, summer_id, :no)
    expect raj.contact.name == "Raj Rao" and refusal(bo, summer_id) == nobody_left

    old_screen = max.open_tab("/do-not-call")
    for screen in [old_screen, tab] { screen.click("Lift (415) 555-0100") }
    expect tab.has_text(
      css("dialog"),
      "This frees everyone with the same last seven digits, even someone who asked later.",
    )
    tab.type("Your reason", " ")
    tab.click("Lift it")
    expect tab.is_visible("Give a reason of up to 200 characters.")
    expect left_and_held(lee, summer_id) == (0, 1)
    tab.type("Your reason", "She wrote to ask for a call")
    tab.click("Lift it")
    expect left_and_held(lee, summer_id) == (1, 0)
    expect tab.is_visible("She wrote to ask for a call") and tab.count(css("tbody button")) == 0

    again = taken_by(bo, summer_id)
    expect again.contact.name == "J. Smith" and again.version != raj.version
    expect ticks_in_history(ann, spring_id, jane.id) == [true]
    log_as(bo, summer_id, again.id, :undecided, asked_not_to_call: true)
    old_screen.type("Your reason", "She's keen")
    old_screen.click("Lift it")
    expect old_screen.is_visible("That entry has already been lifted.")
    expect entries(lee).map(it => "{it.phone}|{it.listed_by}|{it.campaign}|{it.lifted_by}")
      == ["+1 415 555 0100 x12|bo|Summer|", "(415) 555-0100|ann|Spring|lee"]

    for screen in [old_screen, tab] { screen.close() }
    wait(48h)
    sides = lee.send(Server.results.of_campaign(spring_id)).sides
    counted = if jane.version == :a { sides.a.counted } else { sides.b.counted }
    expect (counted.yes, counted.total, counted.no) == (0, 1, 1)
  })
}
