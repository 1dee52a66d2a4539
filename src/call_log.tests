import tasks
import test_tabs { css }
import server/scenarios { TestClient, anonymous, kill, start, wait }
import ./account { joined }
import ./desk { called_by, opened, taken_by }
import ./main { play }
import ./prospects
import ./records { ContactName }

// Logs a call as a page that's up to date would.
pub fn log_as(
  person: TestClient,
  id: Str,
  prospect_id: Str,
  outcome: Outcome,
  note: Note = "",
  asked_not_to_call: Bool = false,
) {
  seen: Int = person.send(Server.call_log.sheet(id, prospect_id)).history.size
  _ = person.send(
    Server.call_log.log(id, prospect_id, Seen.of(seen), outcome, note, asked_not_to_call)
  )
}

test "a pitch's blanks are filled in, and it still reads well with no company" {
  pat = Contact { name: "Pat van Dyke", phone: "555 0100" }
  expect fill_in("[name] of [company]? Hi [first name], [caller] here. [pause]", pat, "Ann")
    == "Pat van Dyke of your company? Hi Pat, Ann here. [pause]"
}

test "a prospect's details aren't themselves filled in" {
  pat = Contact { name: "Pat [company]", phone: "555 0100", company: "Acme [caller]" }
  expect fill_in("Is that [name]?", pat, "Ann") == "Is that Pat [company]?"
}

test "a pitch's blanks are filled in whatever their case" {
  jane = Contact { name: "Jane Smith", phone: "555 0100", company: "Acme" }
  expect fill_in("Hi [First Name] at [COMPANY] [Pause]", jane, "Ann") == "Hi Jane at Acme [Pause]"
}

fn greeting_for(name: ContactName) -> Text {
  fill_in("[first name]", Contact { name, phone: "555 0100" }, "Ann")
}

test "a first name isn't a title, or a surname that comes before a comma" {
  expect greeting_for(each("Dr. Jane Smith", "Jane Smith, MD")) == "Jane"
  expect greeting_for(each("Hart, Zoë", "Hart, Zoë, PhD")) == "Zoë"
  expect greeting_for("Dr. Rao") == "Dr. Rao"
  expect greeting_for("MRS Ann Lee") == "Ann"
  expect greeting_for("Drew Ford") == "Drew"
  expect greeting_for("Cher") == "Cher"
}

test "a name with little to go on is still greeted by the rule" {
  expect greeting_for("Hart,") == "Hart"
  expect greeting_for("Dr.") == "Dr."
  expect greeting_for("Dr. Rao,") == "Dr. Rao"
  expect greeting_for("Hart, Dr. Zoë") == "Dr. Zoë"
  expect greeting_for(",") == ""
}

// Each bit of `capitals` gives one letter its case.
fn recased(text: Str, capitals: u16) -> Text {
  var written = ""
  for char in text.chars {
    is_capital = (capitals >> (written.size % 16)) & 1 == 1
    written.add(if is_capital { "{char}".upper_ascii() } else { "{char}" })
  }

  written
}

type Honorific = dr | mr | mrs | ms | miss | prof
type NameForm = alone | full | with_degree | surname_first | surname_first_with_degree

table GivenName | text: Str {
  jane          | "Jane"
  zoe           | "Zoë"
  drew          | "Drew"
  missy         | "Missy"
  mary_jo       | "Mary-Jo"
}

test "a prospect is greeted by their given name, however their whole name is written" (
  given: GivenName,
  form: NameForm,
  title: Honorific?,
  capitals: u16,
) {
  before: Text = if title is some(it) { "{recased(it.name, capitals)}{each("", ".")} " } else { "" }
  name: Text = match form {
    :alone => given.text
    :full => "{before}{given.text} van Dyke"
    :with_degree => "{before}{given.text} Hart, MD"
    :surname_first => "Hart, {given.text}"
    :surname_first_with_degree => "Hart, {before}{given.text}, PhD"
  }

  spaced = ContactName.of(name.replace(" ", each(" ", " \u{a0}"))) else panic("that's short enough")
  expect greeting_for(spaced) == given.text
}

type Piece = words | aside | open_bracket | close_bracket | first_name | name | company | caller

table Piece.written(self) -> Str {
  :words         => "Hi, "
  :aside         => "[pause]"
  :open_bracket  => "["
  :close_bracket => "]"
  :first_name    => "[first name]"
  :name          => "[name]"
  :company       => "[company]"
  :caller        => "[caller]"
}

test "each blank of a pitch is filled in once, and the rest is left alone" (
  pieces: List<Piece>,
  stray: Piece,
  capitals: u16,
) {
  pat = Contact {
    name: "Pat {stray.written()}",
    phone: "555 0100",
    company: "Acme {stray.written()}",
  }

  caller: Text = "Ann {stray.written()}"
  var spoken = ""
  for piece in pieces {
    spoken.add(match piece {
      :first_name => "Pat"
      :name => pat.name
      :company => pat.company
      :caller => caller
      else => recased(piece.written(), capitals)
    })
  }

  expect fill_in(pieces.map(it => recased(it.written(), capitals)).join(""), pat, caller) == spoken
}

test "each prospect's sheet has the pitch that they were dealt, even after a restart"
    with scenarios {
  play(() => {
    ((_, id), ann) = (opened(2), joined("ann"))
    for _ in 0..2 {
      taken = taken_by(ann, id)
      log_as(ann, id, taken.id, :no)
      kill()
      start([])

      shown = ann.send(Server.call_log.sheet(id, taken.id))
      (title, words) = if taken.version == :a {
        ("Savings", "Acme could pay less.")
      } else {
        ("Question", "What slows Acme down?")
      }

      expect shown.title == title and shown.script == "Hi {taken.contact.name}, it's ann. {words}"
    }
  })
}

test "the last call in time is the result, and a late one is only kept" with scenarios {
  play(() => {
    ((lee, id), ann) = (opened(1), joined("ann"))
    prospect_id = taken_by(ann, id).id
    log_as(ann, id, prospect_id, :yes, "Wrong button")
    wait(47h)
    log_as(lee, id, prospect_id, :undecided, "Rang the office")
    wait(1h)
    log_as(ann, id, prospect_id, :yes)

    shown = ann.send(Server.call_log.sheet(id, prospect_id))
    expect shown.has_ended and shown.outcome == :undecided
    expect shown.history.map(it => "{it.logged_by} {it.outcome.name} {it.is_late} {it.note}")
      == ["ann yes true ", "lee undecided false Rang the office", "ann yes false Wrong button"]
  })
}

test "a caller can't see or log a prospect who is someone else's, or hasn't been taken"
    with scenarios {
  play(() => {
    ((lee, id), ann, bo) = (opened(2), joined("ann"), joined("bo"))
    _ = taken_by(ann, id)
    for prospect in lee.send(Server.prospects.list(id)) {
      logging = Server.call_log.log(id, prospect.id, Seen.of(0), :yes, "")
      expect bo.send(Server.call_log.sheet(id, prospect.id)) fails e and e.kind is :not_found
      expect bo.send(logging) fails e and e.message == "That prospect isn't on your list."
      expect anonymous().send(logging) fails e and e.kind is :signed_out
      expect (lee.send(logging) fails _) == (prospect.progress is :untaken)
    }
  })
}

test "of a caller and a lead who log at once, the second is told to look again" with scenarios {
  play(() => {
    ((lee, id), ann) = (opened(1), joined("ann"))
    prospect_id = taken_by(ann, id).id
    (loggers, outcomes) = ([ann, lee], [Outcome.yes, Outcome.no])
    replies = simulate(only: [], () => tasks.map_index(2, i => {
      loggers[i].post_call(Server.call_log.log(id, prospect_id, Seen.of(0), outcomes[i], ""))
    }))

    winner = replies.find_where(it => it.status() == 200) else panic("both were refused")
    expect replies[1 - winner].contains("changed_elsewhere")
    expect ann.send(Server.call_log.sheet(id, prospect_id)).outcome == outcomes[winner]
  })
}

test "callers who work at the same time each stay within one of level" with scenarios {
  play(() => {
    (_, id) = opened(24)
    callers = ["ann", "bo", "cy"].map(name => joined(name))
    _ = tasks.map_index(callers.size, i => {
      var gap = 0
      for _ in 0..(7 + i) {
        taken = taken_by(callers[i], id)
        gap += if taken.version == :a { 1 } else { -1 }
        expect gap.abs() <= 1
        log_as(callers[i], id, taken.id, :not_reached)
      }

      gap
    })
  })
}

// ## Through the page

test "a caller is asked before a call replaces a yes" with scenarios, test_tabs {
  play(() => {
    ((_, id), ann) = (opened(1), joined("ann"))
    prospect_id = called_by(ann, id, :yes).id
    tab = ann.open_tab("/desk/{id}/{prospect_id}")
    tab.click("Not reached")
    tab.click("Log call")
    tab.click("Cancel")
    expect ann.send(Server.call_log.sheet(id, prospect_id)).outcome == :yes
    tab.click("Log call")
    tab.click("Replace it")
    expect ann.send(Server.call_log.sheet(id, prospect_id)).outcome == :not_reached
  })
}

test "a caller is stopped once if a lead has logged a call while their sheet was open"
    with scenarios, test_tabs {
  play(() => {
    ((lee, id), ann) = (opened(1), joined("ann"))
    prospect_id = taken_by(ann, id).id
    tab = ann.open_tab("/desk/{id}/{prospect_id}")
    tab.click("Not reached")
    tab.hide()
    log_as(lee, id, prospect_id, :no, "Asked us not to ring")
    tab.show()
    tab.click("Log call")
    expect tab.has_text(css("body"), "has changed since") and tab.is_visible("Asked us not to ring")
    expect ann.send(Server.call_log.sheet(id, prospect_id)).outcome == :no
  })
}

test "a caller who logs a yes after the deadline is told that it doesn't count"
    with scenarios, test_tabs {
  play(() => {
    ((_, id), ann) = (opened(1), joined("ann"))
    address = "/desk/{id}/{called_by(ann, id, :undecided).id}"
    wait(48h - 10s)
    tab = ann.open_tab(address)
    tab.click("Said yes")
    tab.type("Note", "Wants a demo")
    wait(10s)
    tab.click("Log call")
    expect tab.is_visible("Logged for Prospect 1, but their time had ended, so it doesn't count.")

    tab.visit(address)
    expect tab.texts(css(".call-sheet .badge")) == ["Undecided", "Too late to count"]
    expect tab.texts(css(".history strong")) == ["Said yes", "Undecided"]
    expect tab.texts(css(".history small"))
      == ["ann, now", "ann, 2 days ago", "Taken by ann, 2 days ago"]
    expect tab.is_visible("Wants a demo")
  })
}
