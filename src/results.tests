import test_tabs { css }
import server/scenarios { TestClient, becomes_true, kill, start, wait }
import ./account { joined }
import ./call_log { log_as }
import ./campaigns
import ./desk { called_by, open_campaign, opened, taken_by }
import ./main { play }
import ./people { invited }
import ./prospects { numbered }
import ./records { Outcome }

// Has a caller take a prospect for each outcome, and log the next one for whichever version comes.
fn make_calls(caller: TestClient, id: Str, take for_a: List<Outcome>, take for_b: List<Outcome>) {
  while not for_a.is_empty() or not for_b.is_empty() {
    taken = taken_by(caller, id)
    outcome = if taken.version == :a { for_a.pop() } else { for_b.pop() }
    log_as(caller, id, taken.id, outcome else panic("the versions weren't dealt evenly"))
  }
}

test "the lead sees each version's counts, with the running prospects apart"
    with scenarios, test_tabs {
  play(() => {
    ((lee, id), ann, bo) = (opened(30), joined("ann"), joined("bo"))
    _ = called_by(ann, open_campaign(lee, numbered(1)), :yes)
    make_calls(bo, id, [:yes, :no, :no], [:yes, :yes, :undecided])
    make_calls(ann, id, [:no, :not_reached], [:yes, :undecided])
    wait(48h)
    make_calls(ann, id, [:yes], [:no])
    wait(1h)
    make_calls(ann, id, [:yes], [:yes])
    kill()
    start([])

    tab = lee.open_tab("/campaigns/{id}")
    expect tab.texts(css(".counted .title")) == ["Savings", "Question"]
    expect tab.texts(css(".score p")) == ["1 of 5 said yes", "20.0%", "3 of 5 said yes", "60.0%"]
    expect tab.attribute(css(".version-a .bar div"), "style") == "width: 20%;"
    expect tab.texts(css(".version-a dt")) == ["Said no", "Undecided", "Not reached", "Not called"]
    expect tab.texts(css(".version-a dd")) == ["3", "0", "1", "0"]
    expect tab.texts(css(".version-b dd")) == ["0", "2", "0", "0"]
    expect tab.is_visible("Too few to tell")

    expect tab.texts(css(".running .sides p"))
      == ["2 prospects, with 2 early yeses", "2 prospects, with 1 early yes"]
    expect tab.has_text(css(".running"), "next is counted Mar 5, 2027, 9:00")
    expect tab.has_text(css(".running"), "last Mar 5, 2027, 10:00")
    expect tab.texts(css("tbody td")) == [
      "ann", "4", "4", "0 of 2", "1 of 2", "1", "0", "Hand over",
      "bo", "3", "3", "1 of 3", "2 of 3", "0", "0", "",
    ]

    tab.visit("/")
    expect tab.texts(css("li:first-child dt")) == ["Left to take", "Still running", "Counted"]
    expect tab.texts(css("dd")) == ["0", "0", "1", "16", "4", "10"]
  })
}

test "an early yes and a prospect who was never called both join the comparison as time ends"
    with scenarios, test_tabs {
  play(() => {
    ((lee, id), ann) = (opened(2), joined("ann"))
    agreed = called_by(ann, id, :yes).version else panic("they were dealt")
    skipped = taken_by(ann, id).version else panic("they were dealt")
    lee.send(Server.campaigns.pause(id))
    wait(48h - 20s)

    tab = lee.open_tab("/campaigns/{id}")
    expect tab.texts(css(".score p")) == ["0 of 0 said yes", "0 of 0 said yes"]
    expect tab.is_visible("Paused")
    wait(30s)
    expect tab.texts(css(".version-{agreed.name} .score p")) == ["1 of 1 said yes", "100.0%"]
    expect tab.texts(css(".version-{skipped.name} .score p")) == ["0 of 1 said yes", "0.0%"]
    expect tab.texts(css(".version-{skipped.name} dd")) == ["0", "0", "0", "1"]
    expect tab.is_visible("Finished") and tab.has_text(css(".running"), "Nobody.")
  })
}

test "a caller with an odd total is shown with one more of the version that they got"
    with scenarios, test_tabs {
  play(() => {
    ((lee, id), ann) = (opened(1), joined("ann"))
    tab = lee.open_tab("/campaigns/{id}")
    expect tab.has_text(css(".empty"), "Nobody has been taken yet.")
    (a, b) = if taken_by(ann, id).version == :a { ("1", "0") } else { ("0", "1") }
    expect becomes_true(
      5s,
      () => tab.texts(css("tbody td")) == ["ann", a, b, "0 of 0", "0 of 0", a, b, "Hand over"],
    )
  })
}

fn cells_by_caller(lead: TestClient, id: Str) -> List<Text> {
  tab = lead.open_tab("/campaigns/{id}")
  expect tab.texts(css("thead th"))[3..]
    == ["Counted yeses, A", "Counted yeses, B", "Unreached, A", "Unreached, B", "Actions"]
  cells = tab.texts(css("tbody td"))
  tab.close()
  cells
}

test "a prospect is unreached until a call reaches them in time" with scenarios, test_tabs {
  play(() => {
    ((lee, id), ann) = (opened(4), joined("ann"))
    make_calls(ann, id, [:not_reached, :not_reached], [:yes, :no])
    expect cells_by_caller(lee, id) == ["ann", "2", "2", "0 of 0", "0 of 0", "2", "0", "Hand over"]

    skipped = lee.send(Server.prospects.list(id)).filter(it => it.version == :a)
    log_as(ann, id, skipped[0].id, :undecided)
    expect cells_by_caller(lee, id) == ["ann", "2", "2", "0 of 0", "0 of 0", "1", "0", "Hand over"]

    wait(48h)
    log_as(ann, id, skipped[1].id, :yes)
    expect cells_by_caller(lee, id) == ["ann", "2", "2", "0 of 2", "1 of 2", "1", "0", ""]
  })
}

test "a prospect with no result is unreached, before and after their time ends"
    with scenarios, test_tabs {
  play(() => {
    ((lee, id), bo) = (opened(1), joined("bo"))
    (a, b) = if taken_by(bo, id).version == :a { ("1", "0") } else { ("0", "1") }
    expect cells_by_caller(lee, id) == ["bo", a, b, "0 of 0", "0 of 0", a, b, "Hand over"]
    wait(48h)
    expect cells_by_caller(lee, id) == ["bo", a, b, "0 of {a}", "0 of {b}", a, b, ""]
  })
}

// Has a caller get this many yeses from 20 prospects with each version.
fn score_out_of_20(caller: TestClient, id: Str, a_yeses: Int, b_yeses: Int) {
  make_calls(caller, id, twenty_with(a_yeses), twenty_with(b_yeses))
}

fn twenty_with(yeses: Int) -> List<Outcome> {
  List.filled_by(20, i => if i < yeses { Outcome.yes } else { Outcome.no })
}

test "the verdict and its drawing follow the counted prospects alone" with scenarios, test_tabs {
  set_time_limit(120s)
  play(() => {
    ((lee, id), ann) = (opened(80), joined("ann"))
    score_out_of_20(ann, id, 12, 4)
    wait(48h)
    score_out_of_20(ann, id, 0, 10)

    tab = lee.open_tab("/campaigns/{id}")
    expect tab.is_visible("A is ahead by more than luck would explain")
    expect tab.has_text(css(".verdict"), "The gap is 40.0 points for A.")
    expect tab.has_text(
      css(".verdict"),
      "between 61.7 points for A and 9.6 points for A. An early gap",
    )
    expect tab.attribute(css(".range"), "style") == "left: 5%; right: 57%;"
    expect tab.attribute(css(".seen"), "style") == "left: 21%;"
    tab.close()

    wait(48h)
    later = lee.open_tab("/campaigns/{id}")
    expect later.is_visible("No clear winner")
    expect later.is_visible(
      "The gap is 5.0 points for B. With 95% confidence, the true gap is between 15.1 points for A and 24.6 points for B."
    )
  })
}

test "the prospects of a caller who has left still count, and a lead can finish them"
    with scenarios {
  play(() => {
    ((lee, id), (ann, ann_id)) = (opened(2), invited("ann"))
    make_calls(ann, id, [:undecided], [:undecided])
    lee.send(Server.people.set_disabled(ann_id, true))
    for it in lee.send(Server.prospects.list(id)) {
      if it.version == :b { log_as(lee, id, it.id, :yes) }
    }

    wait(48h)
    sides = lee.send(Server.results.of_campaign(id)).sides
    expect (sides.a.counted.undecided, sides.b.counted.yes) == (1, 1)
  })
}

test "a caller who opens the results is turned away" with scenarios, test_tabs {
  play(() => {
    ((_, id), ann) = (opened(1), joined("ann"))
    expect ann.send(Server.results.of_campaign(id)) fails e and e.kind is :forbidden
    expect ann.open_tab("/campaigns/{id}").texts(css("h1"))
      == ["You don't have permission to do that."]
  })
}
