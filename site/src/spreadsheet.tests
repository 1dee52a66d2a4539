import unicode
import ../../share/phone { Rounded }

const zoe = Contact { name: "Hart, Zoë", phone: "555 0101", company: "Acme", note: "Mornings" }
const raj = Contact { name: "Raj Rao", phone: "555 0102" }

test "pasted cells are a name, a phone, a company and a note, and the last two are optional" {
  pasted = " Hart, Zoë \t555 0101\tAcme\tMornings\r\n\t\t\t\r\nRaj Rao\t555 0102\r\n"
  expect read_contacts(pasted) == Reading { contacts: [zoe, raj] }
}

test "a heading can put the columns in any order, among others" {
  file = "Notes,Id,Phone Number,Company Name,Name\nMornings,77777,555 0101,Acme,\"Hart, Zoë\"\n"
  expect read_contacts(file) == Reading { contacts: [zoe] }
  expect read_contacts("phone;name;city\n555 0102;Raj Rao;Leeds") == Reading { contacts: [raj] }
}

test "a row that can't be used is reported by its line, and the rest are kept" {
  reading = read_contacts("Ann,n/a\n\nRaj Rao,555 0102\n,555 0103\nBo,555 0104,,{"x".repeat(501)}")
  expect reading.contacts == [raj]
  expect reading.problems == [
    "Line 1 needs a phone number.",
    "Line 4 needs a name of up to 100 characters.",
    "Line 5 has a note of over 500 characters.",
  ]
}

test "a quotation mark that's never closed doesn't swallow the rows after it unnoticed" {
  expect read_contacts("Raj Rao,555 0102\n\"Ann,555 0103\nBo,555 0104")
    == Reading { problems: ["Line 2 can't be read. Check its quotation marks."] }
}

test "a row that a comma has split is reported, and quotation marks mend it" {
  split = read_contacts("Dana, 555 0134, Harbor, Inc., Never ring her at home")
  expect split.contacts.is_empty()
  expect split.problems == [
    "Line 1 has more than 4 cells. Put quotation marks around any that has a comma, or give each column a heading.",
  ]

  expect read_contacts("Dana, 555 0134, \"Harbor, Inc.\", Never ring her at home").contacts == [
    Contact {
      name: "Dana",
      phone: "555 0134",
      company: "Harbor, Inc.",
      note: "Never ring her at home",
    },
  ]
}

test "commas or semicolons within cells aren't taken for the separator" {
  expect read_contacts("Hart, Zoë\t555 0101\tHart, Rao, and Co").contacts
    == [Contact { name: "Hart, Zoë", phone: "555 0101", company: "Hart, Rao, and Co" }]
  expect read_contacts(
    "Al;555 0101;A, B, C;d, e, f\nLo, Pat;555 0102;;g, h\nRao, Raj;555 0103;I, J;"
  ).contacts.map(it => Text(it.name)) == ["Al", "Lo, Pat", "Rao, Raj"]
  expect read_contacts("note,name,phone\nLeft; try 555 0199,Al,555 0101").contacts
    == [Contact { name: "Al", phone: "555 0101", note: "Left; try 555 0199" }]
  expect read_contacts("Al,555 0101; 555 0199,Acme").contacts
    == [Contact { name: "Al", phone: "555 0101; 555 0199", company: "Acme" }]
}

test "a list that was downloaded can be added to another campaign" {
  expect read_contacts("Name,Phone,Status\r\nRaj Rao,'+1 555 0102,Not taken\r\n").contacts
    == [Contact { name: "Raj Rao", phone: "+1 555 0102" }]
}

test "a heading that ends in phone is the phone's, and an account's number isn't rung" {
  jane = Contact { name: "Jane Smith", phone: "415 555 0100" }
  expect read_contacts("Name,Account ID,Direct Phone\nJane Smith,0012345,415 555 0100")
    == Reading { contacts: [jane] }
  expect read_contacts("Name,Company,Work Phone\nJane Smith,Acme,415 555 0100")
    == Reading { contacts: [Contact { ..jane, company: "Acme" }] }
}

test "a no-break space in a title doesn't make an import take the switchboard or an id" {
  (space, separator) = (each("\u{a0}", "\u{202f}"), each("\t", ","))
  al = Contact { name: "Al Ray", phone: "415 555 0100" }
  switchboard = "Name|Phone_|Company Phone\nAl Ray|415 555 0100|212 555 0000"
  expect read_contacts(switchboard.replace("_", space).replace("|", separator))
    == Reading { contacts: [al] }
  account = "_Name_|Account ID|Phone_number|Company_name\nAl Ray|0012345|415 555 0100|Acme"
  expect read_contacts(account.replace("_", space).replace("|", separator))
    == Reading { contacts: [Contact { ..al, company: "Acme" }] }
}

test "a row's best number is used, and its first and last names are joined" {
  sheet = """
    First Name,Last Name,Company Phone,Phone,Mobile
    Jane,Smith,415 555 0100,415 555 0101,415 555 0102
    Raj,Rao,415 555 0100,,415 555 0103
    ,Li,415 555 0100,n/a,
    Bo,Ng,,,
    """

  expect read_contacts(sheet) == Reading {
    contacts: [
      Contact { name: "Jane Smith", phone: "415 555 0101" },
      Contact { name: "Raj Rao", phone: "415 555 0103" },
      Contact { name: "Li", phone: "415 555 0100" },
    ],
    problems: ["Line 5 needs a phone number."],
  }
}

test "a prospect's row isn't taken for a heading" {
  best_by = each("Mobile", "Prefers phone")
  sheet = "Name,Phone,Type,Best by\nAl,555 0101,Contact,{best_by}\nRaj Rao,555 0102,Lead,Email"
  expect read_contacts(sheet)
    == Reading { contacts: [Contact { name: "Al", phone: "555 0101" }, raj] }
}

test "a prospect with no number is reported, though their note ends in phone" {
  sheet = "Name,Phone,Type,Note\nBo,{each("", "n/a", "4E+11")},Contact,No phone\nRaj Rao,555 0102,Contact,"
  reading = read_contacts(sheet)
  expect reading.contacts == [raj] and reading.problems.size == 1
  expect reading.problems[0].starts_with("Line 2 ")
}

test "a prospect with no number is reported, and the rows after them are still offered" {
  sheet = """
    Type,Name,Phone,Phone type
    Contact,Al Ray,415 555 0100,Mobile
    Contact,Bo Lin,,Mobile
    Contact,Cy Orr,415 555 0102,Mobile
    Contact,Di Fox,415 555 0103,Mobile
    """

  expect read_contacts(sheet) == Reading {
    contacts: [
      Contact { name: "Al Ray", phone: "415 555 0100" },
      Contact { name: "Cy Orr", phone: "415 555 0102" },
      Contact { name: "Di Fox", phone: "415 555 0103" },
    ],
    problems: ["Line 3 needs a phone number."],
  }
}

test "of 500 rows that end in a heading's words, only the one with no number is left out" {
  var people = List.filled_by(500, i => Contact { name: "Pat {i}", phone: "555{i.zero_pad(4)}" })
  var rows = people.map(it => Text("{it.name},{it.phone},Contact,Phone"))
  rows[9] = "{people.remove(9).name},,Contact,Phone"
  expect read_contacts("Name,Phone,Type,Prefers\n{rows.join("\n")}")
    == Reading { contacts: people, problems: ["Line 11 needs a phone number."] }
}

test "a heading may follow a report's title" {
  expect read_contacts("Spring list\nId,Contact,Work Phone\n77777,Raj Rao,555 0102")
    == Reading { contacts: [raj], problems: ["Line 1 needs a phone number."] }
}

test "a sheet with no heading may begin with a note that ends in phone" {
  expect read_contacts("Al,555 0101,Contact,Prefers phone").contacts
    == [Contact { name: "Al", phone: "555 0101", company: "Contact", note: "Prefers phone" }]
}

test "a sheet with no heading may label its first row Contact and Mobile" {
  expect read_contacts("Al,555 0101,Contact,Mobile").contacts
    == [Contact { name: "Al", phone: "555 0101", company: "Contact", note: "Mobile" }]
}

test "below the top, Contact is a title only in the name's column or a phone's" {
  first = "Name,Phone\nRaj Rao,555 0102"
  expect read_contacts("{first}\nId,Contact,Work Phone\n77777,Raj Rao,555 0102")
    == Reading { contacts: [raj, raj], doubts: ["Line 3 is taken for a new heading."] }
  expect read_contacts("{first}\nId,Phone,Contact")
    == Reading { contacts: [raj], problems: ["Line 3 needs a phone number."] }
}

test "a note may run over lines, and is doubted only if it could be several rows" {
  expect read_contacts(
    "Al,555 0101,,\"Mornings, please\"\nBo,555 0102,,\"Mornings\nor never\""
  ).doubts.is_empty()
  expect read_contacts("Al,555 0101,,\"\r\nBo,555 0102,,\"\r\nCy,555 0103").doubts
    == ["Lines 1 to 2 are read as one row, because of their quotation marks."]
}

test "a heading may have a number or a comma in it, or follow another sheet's rows" {
  heading = each(
    "Name;Sales 2025-2026;Phone",
    "Name;Sales 2025-2026;Work Phone",
    "Name;2025-2026;Phone",
    "Name;Role, contact, rank;Phone",
  )

  expect read_contacts("{heading}\nRaj Rao;12000;555 0102") == Reading { contacts: [raj] }
  expect read_contacts("Name,Phone\nRaj Rao,555 0102\nWork Phone,Contact\n555 0102,Raj Rao")
    == Reading { contacts: [raj, raj], doubts: ["Line 3 is taken for a new heading."] }
}

fn rounded_on(line: Int) -> Text {
  "Line {line} has a phone number that a spreadsheet has rounded. Enter the full number."
}

test "a number that a spreadsheet has rounded is reported, unless its row has a better one" {
  sheet = """
    Name;Phone;Mobile
    Jane Smith;4.47701E+11;
    Raj Rao;4,47701e+11;
    Bo Ng;4.47701E+11;07700 900123
    Ann Li;415.555.0100 ext. 12;
    """

  expect read_contacts(sheet) == Reading {
    contacts: [
      Contact { name: "Bo Ng", phone: "07700 900123" },
      Contact { name: "Ann Li", phone: "415.555.0100 ext. 12" },
    ],
    problems: [rounded_on(2), rounded_on(3)],
  }
}

test "any text can be read without a panic" (text: Text) { _ = read_contacts(text) }

// ## Generated sheets

type Wording = blank | plain | with_comma | with_two_commas
data Shape { is_surname_first: Bool, company: Wording, note: Wording }
type Shapes = List<Shape> where it.size <= 30

table Style  | separator: Str {
  commas     | ","
  typed      | ", "
  semicolons | ";"
  copied     | "\t"
}

fn worded(wording: Wording, word: Str) -> Text {
  match wording {
    :blank => ""
    :plain => "{word}a {word}b"
    :with_comma => "{word}a, {word}b"
    :with_two_commas => "{word}a, {word}b, {word}c"
  }
}

// No word is used twice, so each can be traced.
fn contacts_shaped(shapes: [Shape]) -> List<Contact> {
  List.filled_by(shapes.size, i => Contact {
    name: if shapes[i].is_surname_first { "Lo{i}, Pat{i}" } else { "Pat{i} Lo{i}" },
    phone: "555{i.zero_pad(4)}",
    company: worded(shapes[i].company, "firm{i}"),
    note: worded(shapes[i].note, "tip{i}"),
  })
}

fn as_line(contact: Contact, style: Style, quote: Str = "") -> Text {
  cells: List<Text> = [contact.name, contact.phone, contact.company, contact.note]
  cells.map(it => if it.is_empty() { it } else { Text("{quote}{it}{quote}") }).join(style.separator)
}

fn as_sheet(contacts: [Contact], style: Style, has_heading: Bool, quote: Str = "") -> Text {
  heading = if has_heading {
    ["name", "phone", "company", "note"].join(style.separator)
  } else {
    ""
  }

  "{heading}\n{contacts.map(it => as_line(it, style, quote: quote)).join("\n")}"
}

fn words_of(contact: Contact) -> Text {
  unicode.words(as_line(contact, :commas).replace(",", " ")).join(" ")
}

test "each row is either reported or kept with all its words" (
  shapes: Shapes,
  style: Style,
  has_heading: Bool,
) {
  written = contacts_shaped(shapes)
  reading = read_contacts(as_sheet(written, style, has_heading))
  expect reading.contacts.size + reading.problems.size == written.size
  for kept in reading.contacts { expect written.map(words_of).has(words_of(kept)) }
}

test "a sheet whose cells are quoted is read as it was written" (
  shapes: Shapes,
  style: Style,
  has_heading: Bool,
) {
  contacts = contacts_shaped(shapes)
  expect read_contacts(as_sheet(contacts, style, has_heading, quote: "\"")) == Reading { contacts }
}

test "cells that were copied from a spreadsheet are read as they were" (
  shapes: Shapes,
  has_heading: Bool,
) {
  contacts = contacts_shaped(shapes)
  expect read_contacts(as_sheet(contacts, :copied, has_heading)) == Reading { contacts }
}

test "a rounded number is reported as that, and doesn't spoil the next row" (
  rounded: Rounded,
  style: Style,
  has_heading: Bool,
) {
  jane = Contact { name: "Jane", phone: "555 0101" }

  // A spreadsheet quotes a cell only if it has the separator in it.
  quote = if style is :commas | :typed { "\"" } else { "" }
  sheet = as_sheet([jane, raj], style, has_heading, quote: quote)
  expect read_contacts(sheet.replace(jane.phone, rounded.written()))
    == Reading { contacts: [raj], problems: [rounded_on(2)] }
}

// ## Generated headings

type Meaning = main_phone | other_phone | no_phone

table Title    | text: Str           | meaning: Meaning {
  phone        | "Phone"             | :main_phone
  phone_number | "phone number"      | :main_phone
  telephone    | "Telephone"         | :main_phone
  mobile       | "MOBILE"            | :main_phone
  direct       | "Direct Phone"      | :other_phone
  work         | "WORK PHONE NUMBER" | :other_phone
  cellphone    | "Cellphone"         | :other_phone
  account      | "Account ID"        | :no_phone
  bill         | "Phone bill"        | :no_phone
  fax          | "Fax number"        | :no_phone
}

type Filling = number | blank | words | too_short | too_long | rounded
data Column { title: Title, filling: Filling }
type FewColumns = List<Column> where it.size <= 5

table Naming | titles: Str                 | cells: Str           | name: Str {
  whole      | "Name"                      | "Jane Smith"         | "Jane Smith"
  halves     | "First Name/Last Name"      | "Jane/Smith"         | "Jane Smith"
  last_first | "LAST NAME/first name"      | "Smith/Jane"         | "Jane Smith"
  only_first | "First Name/Last Name"      | "Jane/ "             | "Jane"
  only_last  | "First Name/Last Name"      | "/Smith"             | "Smith"
  all_three  | "First Name/Last Name/Name" | "J/S/Dr. Jane Smith" | "Dr. Jane Smith"
}

// No number is used twice, so each can be traced to its column.
fn filled(filling: Filling, column: Int) -> Text {
  match filling {
    :number => "555 01{column.zero_pad(2)}"
    :blank => ""
    :words => "n/a"
    :too_short => "1234"
    :too_long => "5".repeat(41)
    :rounded => "4.47701E+11"
  }
}

test "a row gets its name, and its first good number with the main phone columns tried first" (
  before: FewColumns,
  naming: Naming,
  after: FewColumns,
  style: Style,
) {
  var columns: List<Column> = before + after
  if columns.all(it => it.title.meaning is :no_phone) {
    columns.push(Column { title: :direct, filling: :number })
  }

  var titles = columns.map(it => Text(it.title.text))
  var cells = List.filled_by(columns.size, i => filled(columns[i].filling, i))
  titles.insert(before.size, naming.titles.replace("/", style.separator))
  cells.insert(before.size, naming.cells.replace("/", style.separator))
  reading = read_contacts("{titles.join(style.separator)}\n{cells.join(style.separator)}")

  main = columns.find_where(it => it.filling is :number and it.title.meaning is :main_phone)
  other = columns.find_where(it => it.filling is :number and it.title.meaning is :other_phone)
  if (if main is none { other } else { main }) is some(best) {
    expect reading
      == Reading { contacts: [Contact { name: naming.name, phone: filled(:number, best) }] }
  } else if columns.any(it => it.filling is :rounded and it.title.meaning is not :no_phone) {
    expect reading == Reading { problems: [rounded_on(2)] }
  } else {
    expect reading == Reading { problems: ["Line 2 needs a phone number."] }
  }
}

// All of Unicode's spaces that stay on one line, and those that have no width.
const spaces = " \u{a0}\u{1680}\u{2000}\u{2001}\u{2002}\u{2003}\u{2004}\u{2005}\u{2006}\u{2007}\u{2008}\u{2009}\u{200a}\u{202f}\u{205f}\u{3000}"
const spaces_of_no_width = "\u{180e}\u{200b}\u{2060}\u{feff}"

// Each _ is the next of these, in turn.
fn spaced(heading: Str, picks: [u8]) -> Text {
  kinds = unicode.graphemes(spaces + spaces_of_no_width).list()
  var text = ""
  for at, piece in heading.split('_').list() {
    if at > 0 { text += kinds[picks[at % picks.size] % kinds.size] }
    text += piece
  }

  text
}

test "a sheet is read the same whatever kinds of space its titles have" (
  naming: Naming,
  phone: Title,
  picks: [u8; 7],
  is_quoted: Bool,
  style: Style,
) {
  titles = "{naming.titles}/Company Phone/{phone.text}/Company name/Notes".split('/').list()
  gapped = titles.map(it => Text("{it.replace(" ", "_")}_"))
  heading =
    gapped.map(it => Text(if is_quoted { "_\"{it}\"" } else { "_{it}" })).join(style.separator)
  row = "{naming.cells}/555 0000/555 0101/Acme/Mornings".replace("/", style.separator)
  plain = read_contacts("{titles.join(style.separator)}\n{row}\n{row}")
  expect plain.contacts.size == 2
  expect read_contacts(
    "{spaced(heading, picks)}\n{row}\n{spaced(heading, picks.reversed())}\n{row}"
  ) == plain
}

table Lookalike | text: Str {
  name          | "Name"
  contact       | "Contact"
  mobile        | "Mobile"
  company       | "Bell Telephone"
  advice        | "Ask for her phone number"
  checklist     | "Confirm address, name, phone"
}

data Lookalikes { company: Lookalike, note: Lookalike }
type FewLookalikes = List<Lookalikes> where it.size <= 30

test "prospects are read as they were written, though their cells have a heading's words" (
  rows: FewLookalikes,
  style: Style,
  has_heading: Bool,
) {
  contacts = [raj] + List.filled_by(rows.size, i => Contact {
    name: "Pat {i}",
    phone: "555{i.zero_pad(4)}",
    company: rows[i].company.text,
    note: rows[i].note.text,
  })

  expect read_contacts(as_sheet(contacts, style, has_heading, quote: "\"")) == Reading { contacts }
}

// ## No row is lost

// What an export may have beside a name and a number.
table Label | text: Str {
  blank     | ""
  contact   | "Contact"
  phone     | "Phone"
  mobile    | "Mobile"
  no_phone  | "No phone"
}

table Layout | heading: Str                  | row: Str {
  type_last  | "Name,Phone,Type,Prefers"     | "NAME,NUMBER,TYPE,LABEL"
  type_first | "Type,Name,Phone,Prefers"     | "TYPE,NAME,NUMBER,LABEL"
  by_contact | "Prefers,Type,Mobile,Contact" | "LABEL,TYPE,NUMBER,NAME"
}

data Labeled { has_number: Bool, kind: Label, label: Label }

fn pat_on(line: Int) -> Contact {
  Contact { name: "Pat {line}", phone: "555{line.zero_pad(4)}" }
}

fn Labeled.written(self, layout: Layout, line: Int) -> Text {
  layout.row
    .replace("NAME", pat_on(line).name)
    .replace("NUMBER", if @has_number { Text(pat_on(line).phone) } else { "" })
    .replace("TYPE", @kind.text)
    .replace("LABEL", @label.text)
}

test "a row is offered just when it has a number, whatever labels it and its neighbors have" (
  layout: Layout,
  rows: List<Labeled>,
) {
  var sheet = Text(layout.heading), expected = Reading {}
  for index, row in rows {
    line = index + 2
    sheet += "\n{row.written(layout, line)}"
    if row.has_number {
      expected.contacts.push(pat_on(line))
    } else {
      expected.problems.push("Line {line} needs a phone number.")
    }
  }

  expect read_contacts(sheet) == expected
}

// A remark begins "Line 3" or "Lines 3 to 5".
fn is_named_in(remarks: [Text], line: Int) -> Bool {
  remarks.any(remark => {
    words = remark.words().list()
    last = if words[0] == "Lines" { words[3] } else { words[1] }
    (words[1].to_int(), last.to_int()) is (some(from), some(to)) and from <= line <= to
  })
}

fn is_pointed_out(reading: Reading, line: Int) -> Bool {
  is_named_in(reading.problems + reading.doubts, line)
}

// A lookalike has a heading's own words, and no number.
type SheetLine = blank | heading(Layout) | row(Layout, Labeled) | lookalike

test "every row is offered or pointed out, but for the first heading and repeats of the one in force" (
  lines: List<SheetLine>,
) {
  written = List.filled_by(lines.size, i => match lines[i] {
    :blank => Text(" ,,")
    :heading(layout) => Text(layout.heading)
    :row(layout, row) => row.written(layout, i + 1)
    :lookalike => Text("Pat {i + 1},,Name,Mobile")
  })

  reading = read_contacts(written.join("\n"))
  var in_force: Text? = none, is_at_top = true
  for index, text in written {
    line = index + 1
    if lines[index] is :blank or is_named_in(reading.problems, line) { continue }
    if not reading.contacts.any(it => it.phone == pat_on(line).phone) {
      // With no heading above it, a row that has its number where README.md says isn't one.
      is_first_heading =
        is_at_top and lines[index] is not :row(:type_last, Labeled { has_number: true, .. })
      expect is_pointed_out(reading, line) == not (is_first_heading or text == in_force)
      in_force = text
    }

    is_at_top = false
  }
}

test "a row isn't lost between two ditto marks" (
  are_dittos: List<Bool>,
  style: Style,
  has_heading: Bool,
) {
  contacts = List.filled_by(are_dittos.size, i => Contact {
    ..pat_on(i + 2),
    note: if are_dittos[i] { "\"" } else { "Mornings" },
  })

  reading = read_contacts(as_sheet(contacts, style, has_heading))
  if are_dittos.count(it => it) % 2 == 1 {
    expect reading.contacts.is_empty() and reading.problems[0].contains("can't be read")
    return
  }

  for index, contact in contacts {
    expect reading.contacts.has(contact) or is_pointed_out(reading, index + 2)
  }
}
