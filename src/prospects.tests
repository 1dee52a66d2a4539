import calls { Seen }
import test_tabs { BrowserTab, css }
import server/scenarios { TestClient, stored_rows, wait }
import ../share/phone { Number, NumberStyle }
import ./account { joined }
import ./campaigns { drafted }
import ./desk { called_by, opened, taken_by }
import ./do_not_call { pasted }
import ./main { play }
import ./tables {
  check_each_word_finds_its_rows, downloaded, downloaded_column, found_by, name_cells, toggle,
}

// They're called "Prospect 1" and so on.
pub fn numbered(count: Size) -> List<Contact> {
  List.filled_by(count, i => Contact {
    name: "Prospect {i + 1}",
    phone: "555 {(i + 1).zero_pad(4)}",
    company: "Acme",
  })
}

fn names(lead: TestClient, id: Str) -> List<Text> {
  lead.send(Server.prospects.list(id)).map(it => Text(it.contact.name))
}

test "nobody is listed twice, however their name and number are written" with scenarios {
  play(() => {
    (lee, id) = drafted()
    zoe = Contact { name: "Zoë Hart", phone: "020 7946 0101" }
    expect lee.send(Server.prospects.add(id, [zoe, zoe])).count == 1

    again = Contact { name: " ZOË  hart", phone: "+44 (20) 7946-0101" }
    colleague = Contact { name: "Raj Rao", phone: "020 7946 0101" }
    namesake = Contact { name: "Zoë Hart", phone: "020 7946 0999" }
    expect lee.send(Server.prospects.add(id, [again, colleague, namesake])).count == 2
    expect names(lee, id) == ["Zoë Hart", "Raj Rao", "Zoë Hart"]
  })
}

test "someone who has been dealt can't be added again, and so get the other pitch" with scenarios {
  play(() => {
    ((lee, id), ann) = (opened(0), joined("ann"))
    pat = Contact { name: "Pat O'Neil", phone: "415 555 0101" }
    _ = lee.send(Server.prospects.add(id, [pat]))
    _ = called_by(ann, id, :no)
    again =
      each(Contact { ..pat, name: "Pat O’Neil" }, Contact { ..pat, phone: "415 555 0101 x12" })
    expect lee.send(Server.prospects.add(id, [again])).count == 0
  })
}

fn on_one_number(names: [Str]) -> List<Contact> {
  names.map(name => Contact { name, phone: "0532 555 0100" })
}

test "a Turkish name in capitals is a duplicate, but one without its accents isn't" with scenarios {
  play(() => {
    (lee, id) = drafted()
    _ = lee.send(Server.prospects.add(id, on_one_number(["Ayşe Yıldız", "İpek Demir", "Zoë Hart"])))
    more = on_one_number(["AYŞE YILDIZ", "İPEK DEMİR", "ipek demir", "AYSE YILDIZ", "Zoe Hart"])
    expect lee.send(Server.prospects.add(id, more)).count == 2
    expect names(lee, id) == ["Ayşe Yıldız", "İpek Demir", "Zoë Hart", "AYSE YILDIZ", "Zoe Hart"]
  })
}

test "a list that would be too long isn't added in part" with scenarios {
  set_time_limit(120s)
  play(() => {
    (lee, id) = drafted()
    expect lee.send(Server.prospects.add(id, numbered(5_001))) fails e
      and e.message == "A campaign can have up to 5,000 prospects, so none were added."
    expect names(lee, id).is_empty()
  })
}

const rounded_refusal = "A spreadsheet has rounded 4.47701E+11. Enter the full number."

test "a list with a number that a spreadsheet has rounded isn't added" with scenarios {
  play(() => {
    (lee, id) = drafted()
    jane = Contact { name: "Jane Smith", phone: "4.47701E+11" }
    expect lee.send(Server.prospects.add(id, numbered(1) + [jane])) fails e
      and e.message == rounded_refusal
    expect names(lee, id).is_empty()
  })
}

test "a deleted campaign leaves no prospects behind, and can't be given more" with scenarios {
  play(() => {
    (lee, id) = drafted()
    _ = lee.send(Server.prospects.add(id, numbered(2)))
    lee.send(Server.campaigns.delete(Seen.of(lee.send(Server.campaigns.summary(id)))))
    expect lee.send(Server.prospects.add(id, numbered(2))) fails e and e.kind is :not_found
    expect stored_rows("prospects").is_empty()
  })
}

// ## Ways to write one person

// Some differ only in an accent, and the last two only in where a vowel sign comes.
table Name        | plain: Str {
  pat             | "Pat O'Neil"
  mary            | "Mary-Jo St. John"
  zoe             | "Zoë Hart"
  isil            | "Işıl İnci"
  isil_unaccented | "Isıl İnci"
  ines            | "Inés Ruiz"
  ines_accented   | "Ínés Ruiz"
  ram             | "राम राव"
  rama            | "रमा राव"
}

type NameStyle =
  | plain
  | shouted
  | shouted_in_turkish
  | lowered
  | lowered_in_turkish
  | spaced
  | typeset
  | unpunctuated
  | decomposed
  | from_address_book

data Spelling { name: Name, number: Number, name_style: NameStyle, number_style: NumberStyle }

fn Spelling.written(self) -> Contact {
  plain = @name.plain
  name: Text = match @name_style {
    :plain => plain
    :shouted => unicode.upper(plain)
    :shouted_in_turkish => unicode.upper(plain.replace("i", "İ"))
    :lowered => unicode.lower(plain)
    :lowered_in_turkish => unicode.lower(plain.replace("I", "ı").replace("İ", "i"))
    :spaced => " {plain.replace(" ", " \u{a0}")} "
    :typeset => plain.replace("'", "’").replace("-", "–")
    :unpunctuated => plain.replace("'", "").replace(".", "").replace("-", " ")
    :decomposed => unicode.nfd(plain)
    :from_address_book => "\u{202a}{plain}\u{202c}\u{200b}"
  }

  Contact { name, phone: @number.written(@number_style) }
}

test "two entries are duplicates just when they have one name and one number" (
  one: Spelling,
  other: Spelling,
) {
  is_same_person = one.name == other.name and one.number == other.number
  expect (identity(one.written()) == identity(other.written())) == is_same_person
}

fn identity_of(name: Str) -> (Text, Text) { identity(Contact { name, phone: "555 0100" }) }

test "no letter of any alphabet makes a second person by its case" {
  for code in 0..0x20000 {
    char = Char.of(code) else continue
    if not unicode.is_upper(char) and not unicode.is_lower(char) { continue }
    name = "a{char}a"
    for other in [unicode.upper(name), unicode.lower(name), unicode.nfd(name)] {
      expect (other, identity_of(other)) == (other, identity_of(name))
    }
  }
}

// ## Through the page

test "a lead adds a prospect, after mending their number, and removes another"
    with scenarios, test_tabs {
  play(() => {
    (lee, id) = opened(2)
    tab = lee.open_tab("/campaigns/{id}/prospects")
    tab.click("Add prospects")
    tab.click("Just one")
    tab.type("Their name", "Zoë Hart")
    tab.type("Their phone", "unknown")
    tab.click("Add prospect")
    expect tab.is_visible("Enter a phone number.")
    tab.type("Their phone", "555 0142")
    tab.click("Add prospect")
    expect tab.is_visible("Added 1 prospect.")

    tab.click("Select Prospect 1")
    tab.click("Remove selected")
    tab.click("Remove")
    expect tab.texts(css(".who span")) == ["Prospect 2", "Zoë Hart"]
  })
}

test "a lead who adds just one prospect can't give a rounded number" with scenarios, test_tabs {
  play(() => {
    (lee, id) = drafted()
    tab = lee.open_tab("/campaigns/{id}/prospects")
    tab.click("Add prospects")
    tab.click("Just one")
    tab.type("Their name", "Jane Smith")
    tab.type("Their phone", "4.47701E+11")
    tab.click("Add prospect")
    expect names(lee, id).is_empty()
    expect tab.is_visible(rounded_refusal)
    tab.type("Their phone", "447700900123")
    tab.click("Add prospect")
    expect names(lee, id) == ["Jane Smith"]
  })
}

test "the table shows where each prospect stands, and a lead logs a call from it"
    with scenarios, test_tabs {
  play(() => {
    ((lee, id), ann) = (opened(1), joined("ann"))
    letter = if called_by(ann, id, :undecided).version == :a { "A" } else { "B" }
    _ = lee.send(Server.prospects.add(id, numbered(2)))
    tab = lee.open_tab("/campaigns/{id}/prospects")
    tab.click("Prospect 1")
    tab.click("Said yes")
    tab.click("Log call")

    middle_cells = css("tbody td:nth-child(n+3):nth-child(-n+7)")
    expect tab.texts(middle_cells) == [
      "555 0001",
      "Still running",
      "ann",
      letter,
      "Said yes",
      "555 0002",
      "Not taken",
      "",
      "",
      "",
    ]
    expect tab.has_text(css("tbody"), "Mar 3, 2027, 9:00")
    tab.close()
    wait(48h)
    expect lee.open_tab("/campaigns/{id}/prospects").texts(middle_cells)[1] == "Counted"
  })
}

test "a lead pastes a list or opens its file, and is told what was left out"
    with scenarios, test_tabs {
  play(() => {
    (lee, id) = opened(1)
    rows = "Zoë Hart,555 0142,Hart & Co\nProspect 1,5550001\nNo Number\nRaj Rao,555 0143"
    tab = lee.open_tab("/campaigns/{id}/prospects")
    tab.click("Add prospects")
    if each(true, false) {
      tab.type("Paste your rows", rows)
    } else {
      tab.add_file("list.csv", "text/csv", rows)
      tab.type(css("input[type=file]"), "list.csv")
    }

    expect tab.texts(css(".preview")) == ["The first is Zoë Hart of Hart & Co, on 555 0142."]
    expect tab.is_visible("Line 3 needs a phone number.")
    tab.click("Add 3 prospects")
    expect tab.is_visible("Added 2 prospects. Skipped 1 already on the list.")
    expect names(lee, id) == ["Prospect 1", "Zoë Hart", "Raj Rao"]
  })
}

fn pasting(lead: TestClient, id: Str, lines: [Text]) -> BrowserTab {
  tab = lead.open_tab("/campaigns/{id}/prospects")
  tab.click("Add prospects")
  tab.type("Paste your rows", lines.join("\n"))
  tab
}

test "a second heading is pointed out before the list is added, unless it repeats the first"
    with scenarios, test_tabs {
  play(() => {
    (lee, id) = drafted()
    tab = pasting(lee, id, [
      "Name,Phone",
      "Al Ray,415 555 0100",
      "Name,Phone",
      "Bo Lin,415 555 0101",
      "Account ID,Phone,Name",
      "0012345,415 555 0102,Cy Orr",
    ])

    expect tab.texts(css("dialog .alert p")) == ["Line 5 is taken for a new heading."]
    expect not tab.has_text(css("dialog"), "can't be added")
    tab.click("Add 3 prospects")
    expect lee.send(Server.prospects.list(id)).map(it => "{it.contact.name},{it.contact.phone}")
      == ["Al Ray,415 555 0100", "Bo Lin,415 555 0101", "Cy Orr,415 555 0102"]
  })
}

test "a list with bars between its cells keeps its commas, and a company may have 100 characters"
    with scenarios, test_tabs {
  play(() => {
    (lee, id) = drafted()
    tab = pasting(lee, id, [
      "Full name|Organization|Telephone",
      "Hart, Zoë|Hart, Rao and Co|415 555 0100",
      "Al Ray|{"x".repeat(101)}|415 555 0101",
      "Bo Lin|{"x".repeat(100)}|415 555 0102",
    ])

    expect tab.texts(css(".preview"))
      == ["The first is Hart, Zoë of Hart, Rao and Co, on 415 555 0100."]
    expect tab.texts(css("dialog .alert p")) == ["Line 3 has a company of over 100 characters."]
    tab.click("Add 2 prospects")
    expect names(lee, id) == ["Hart, Zoë", "Bo Lin"]
  })
}

test "a heading that's repeated in another case isn't new, but one with another column is"
    with scenarios, test_tabs {
  play(() => {
    (lee, id) = drafted()
    tab = pasting(lee, id, [
      "Contact name,Phone",
      "Al Ray,415 555 0100",
      "CONTACT NAME,phone",
      "Bo Lin,415 555 0101",
      "Contact name,Phone,Note",
      "Cy Orr,415 555 0102,Mornings",
    ])

    expect tab.texts(css("dialog .alert p")) == ["Line 5 is taken for a new heading."]
    tab.click("Add 3 prospects")
    expect lee.send(Server.prospects.list(id)).map(it => "{it.contact.name},{it.contact.note}")
      == ["Al Ray,", "Bo Lin,", "Cy Orr,Mornings"]
  })
}

test "each row that can't be added is named, and not just the first few" with scenarios, test_tabs {
  play(() => {
    (lee, id) = drafted()
    tab = pasting(lee, id, List.filled_by(12, i => Text("Pat {i},n/a")))
    expect tab.is_visible("12 rows can't be added")
    expect tab.texts(css("dialog .alert p"))
      == List.filled_by(12, i => "Line {i + 1} needs a phone number.")
  })
}

test "a pasted list is still there after a look at the other tab" with scenarios, test_tabs {
  play(() => {
    (lee, id) = drafted()
    tab = pasting(lee, id, ["Raj Rao,555 0143"])
    tab.click("Just one")
    tab.click("From a spreadsheet")
    tab.click("Add 1 prospect")
    expect names(lee, id) == ["Raj Rao"]
  })
}

const dialog_fields: [(Str, Str)] = [
  ("From a spreadsheet", "Paste your rows"),
  ("Just one", "Their name"),
  ("Just one", "Their phone"),
  ("Just one", "Their company"),
  ("Just one", "Note for the caller"),
]

test "every field of the dialog keeps its text, whichever tab is shown or refused"
    with scenarios, test_tabs {
  play(() => {
    (lee, id) = drafted()
    tab = lee.open_tab("/campaigns/{id}/prospects")
    tab.click("Add prospects")
    for (way, field) in dialog_fields {
      tab.click(way)
      tab.type(field, "{field},555 0143")
    }

    tab.set_network(:offline)
    (sent_from, button) =
      each(("From a spreadsheet", "Add 1 prospect"), ("Just one", "Add prospect"))
    tab.click(sent_from)
    tab.click(button)
    wait(1m)

    for (way, field) in dialog_fields {
      tab.click(way)
      expect tab.value(field) == "{field},555 0143"
      for (its_way, other) in dialog_fields { expect tab.is_visible(other) == (its_way == way) }
    }
  })
}

test "a lead downloads the list, in which no cell can run as a formula" with scenarios, test_tabs {
  play(() => {
    ((lee, id), ann) = (opened(1), joined("ann"))
    taken = called_by(ann, id, :yes)
    _ = lee.send(Server.prospects.add(id, [Contact { name: "=1+1", phone: "+1 555 0100" }]))
    tab = lee.open_tab("/campaigns/{id}/prospects")

    letter = if taken.version == :a { "A" } else { "B" }
    ends_at = taken.ends_at else panic("they were dealt")
    expect downloaded(tab)[1..] == [
      "Prospect 1|'555 0001|Acme||Still running|ann|{letter}|Said yes|{ends_at}|",
      "'=1+1|'+1 555 0100|||Not taken|||||",
    ]
  })
}

test "each filter narrows both the table and its download" with scenarios, test_tabs {
  play(() => {
    ((lee, id), ann) = (opened(3), joined("ann"))
    agreed = called_by(ann, id, :yes)
    wait(48h)
    _ = called_by(ann, id, :no)

    letter = if agreed.version == :a { "A" } else { "B" }
    (filter, choice) = each(("Status", "Counted"), ("Version", letter), ("Result", "Said yes"))
    tab = lee.open_tab("/campaigns/{id}/prospects")
    toggle(tab, filter, choice)
    expect tab.texts(css(name_cells)) == [agreed.contact.name]
    expect downloaded_column(tab, 0) == ["Name", agreed.contact.name]
  })
}

test "the table and its download sort by result, with whoever isn't taken last either way"
    with scenarios, test_tabs {
  play(() => {
    ((lee, id), ann) = (opened(6), joined("ann"))
    for outcome in [Outcome.not_reached, :no, :yes, :undecided] { _ = called_by(ann, id, outcome) }
    _ = taken_by(ann, id)

    tab = lee.open_tab("/campaigns/{id}/prospects")
    results: List<Text> = ["Said yes", "Said no", "Undecided", "Not reached", "Not called"]
    for order in [results, results.reversed()] {
      tab.click(css("th button", text: "Result"))
      expect tab.texts(css("tbody td:nth-child(7)")) == order + [""]
      expect downloaded_column(tab, 7)[1..] == order + [""]
    }
  })
}

// ## Searching the table

const raj = Contact { name: "Raj Rao", phone: "(415) 555-7702" }

fn tab_listing(contacts: [Contact]) -> BrowserTab {
  (lee, id) = drafted()
  _ = lee.send(Server.prospects.add(id, contacts))
  lee.open_tab("/campaigns/{id}/prospects")
}

test "a lead finds someone who rings back, and the download and the filters follow"
    with scenarios, test_tabs {
  play(() => {
    tab = tab_listing([raj, Contact { name: "Jane Smith", phone: "415 555 0100" }])
    expect found_by(tab, each("rao", "+14155557702", "5557702", "5770"), name_cells) == ["Raj Rao"]
    expect downloaded(tab)[1..] == ["Raj Rao|'(415) 555-7702|||Not taken|||||"]

    toggle(tab, "Status", "Counted")
    expect tab.count(css(".who")) == 0 and tab.has_text(css("main"), "No results")
  })
}

test "a lead's search finds just the number that was typed, however each is written"
    with scenarios, test_tabs {
  play(() => {
    tab = tab_listing(Number.all.flat_map(number => NumberStyle.all.map(style => Contact {
      name: "{number.name} {style.name}",
      phone: number.written(style),
    })))

    for number in Number.all {
      for style in NumberStyle.all {
        expect found_by(tab, number.written(style), name_cells)
          == NumberStyle.all.map(it => "{number.name} {it.name}")
      }
    }
  })
}

test "a lead's search finds words in any column, as well as a number" with scenarios, test_tabs {
  play(() => {
    note: records.Note = "Her boss is on +14155557702"
    tab = tab_listing([raj, Contact { name: "Zoë Hart", phone: "555 0100", company: "Acme", note }])
    expect found_by(tab, "acme zoe 0100", name_cells) == ["Zoë Hart"]
    expect found_by(tab, "not taken", name_cells) == ["Raj Rao", "Zoë Hart"]
    expect found_by(tab, "+14155557702", name_cells) == ["Raj Rao", "Zoë Hart"]
    expect found_by(tab, "+14155557703", name_cells).is_empty()
    expect found_by(tab, "", name_cells) == ["Raj Rao", "Zoë Hart"]
  })
}

test "a lead finds who was dealt and not called, running or ended" with scenarios, test_tabs {
  play(() => {
    ((lee, id), ann, bo) = (opened(4), joined("ann"), joined("bo"))
    agreed = Text(called_by(ann, id, :yes).contact.name)
    (anns, bos) = (Text(taken_by(ann, id).contact.name), Text(taken_by(bo, id).contact.name))
    if each(false, true) { wait(48h) }

    tab = lee.open_tab("/campaigns/{id}/prospects")
    expect found_by(tab, "Not called", name_cells) == [anns, bos].sorted()
    expect found_by(tab, "ann not called", name_cells) == [anns]
    expect downloaded_column(tab, 0)[1..] == [anns]
    expect downloaded_column(tab, 7)[1..] == ["Not called"]

    expect found_by(tab, "", name_cells).size == 4
    toggle(tab, "Result", "Not called")
    expect tab.texts(css(name_cells)) == [anns, bos].sorted()
    toggle(tab, "Result", "Said yes")
    expect tab.texts(css(name_cells)) == [agreed, anns, bos].sorted()
  })
}

// The table has a prospect for each status, result and mark that a row can show.
fn tab_listing_every_kind() -> BrowserTab {
  ((lee, id), ann, bo) = (opened(8), joined("ann"), joined("bo"))
  _ = taken_by(bo, id)
  wait(48h)
  for outcome in Outcome.all { _ = called_by(ann, id, outcome) }
  marked = taken_by(ann, id).contact.phone
  untaken = lee.send(Server.prospects.list(id)).filter(it => it.progress is :untaken)
  _ = pasted(lee, [marked, untaken[0].contact.phone])
  lee.open_tab("/campaigns/{id}/prospects")
}

test "a search for any word that a row shows finds that row" with scenarios, test_tabs {
  set_time_limit(120s)
  play(() => check_each_word_finds_its_rows(tab_listing_every_kind()))
}

test "whatever a column shows is a choice of its filter, which finds just those rows"
    with scenarios, test_tabs {
  play(() => {
    tab = tab_listing_every_kind()
    for (filter, cells) in [
      ("Status", "td:nth-child(4) div > div"),
      ("Caller", "td:nth-child(5)"),
      ("Version", "td:nth-child(6)"),
      ("Result", "td:nth-child(7)"),
    ] {
      shown = tab.texts(css("tbody {cells}")).filter(it => not it.is_empty())
      expect shown.size >= 6
      for choice in Set.of(shown) {
        toggle(tab, filter, choice)
        expect tab.texts(css("tbody {cells}")) == shown.filter(it => it == choice)
        toggle(tab, filter, choice)
      }
    }
  })
}

test "a lead removes someone found by their number, and nobody from an earlier search"
    with scenarios, test_tabs {
  play(() => {
    tab = tab_listing(numbered(2) + [raj])
    for number in ["+14155557702", "+14155550001"] {
      for name in found_by(tab, number, name_cells) { tab.click("Select {name}") }
    }

    tab.click("Remove selected")
    tab.click("Remove")
    expect found_by(tab, "", name_cells) == ["Prospect 2", "Raj Rao"]
  })
}
