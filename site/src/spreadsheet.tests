import unicode
import ../../share/phone { Rounded }

// For headings.tests. A test that imported Contact itself would get the server's type.
pub type PageContact = Contact

pub const zoe = Contact { name: "Hart, Zoë", phone: "555 0101", company: "Acme", note: "Mornings" }
pub const raj = Contact { name: "Raj Rao", phone: "555 0102" }

test "pasted cells are a name, a phone, a company and a note, and the last two are optional" {
  pasted = " Hart, Zoë \t555 0101\tAcme\tMornings\r\n\t\t\t\r\nRaj Rao\t555 0102\r\n"
  expect read_contacts(pasted) == Reading { contacts: [zoe, raj] }
}

test "a row that can't be used is reported by its line, and the rest are kept" {
  reading = read_contacts("Ann,n/a\n\nRaj Rao,555 0102\n,555 0103\nBo,555 0104,,{"x".repeat(501)}")
  expect reading.contacts == [raj]
  expect reading.problems == [
    "Line 1 needs a phone number.",
    "Line 4 needs a name of up to 100 characters.",
    "Line 5 has a note of over 500 characters.",
  ]
}

test "a quotation mark that's never closed doesn't swallow the rows after it unnoticed" {
  expect read_contacts("Raj Rao,555 0102\n\"Ann,555 0103\nBo,555 0104")
    == Reading { problems: ["Line 2 can't be read. Check its quotation marks."] }
}

test "a row that a comma has split is reported, and quotation marks mend it" {
  split = read_contacts("Dana, 555 0134, Harbor, Inc., Never ring her at home")
  expect split.contacts.is_empty()
  expect split.problems == [
    "Line 1 has more than 4 cells. Put quotation marks around any that has a comma, or give each column a heading.",
  ]

  expect read_contacts("Dana, 555 0134, \"Harbor, Inc.\", Never ring her at home").contacts == [
    Contact {
      name: "Dana",
      phone: "555 0134",
      company: "Harbor, Inc.",
      note: "Never ring her at home",
    },
  ]
}

test "commas or semicolons within cells aren't taken for the separator" {
  expect read_contacts("Hart, Zoë\t555 0101\tHart, Rao, and Co").contacts
    == [Contact { name: "Hart, Zoë", phone: "555 0101", company: "Hart, Rao, and Co" }]
  expect read_contacts(
    "Al;555 0101;A, B, C;d, e, f\nLo, Pat;555 0102;;g, h\nRao, Raj;555 0103;I, J;"
  ).contacts.map(it => Text(it.name)) == ["Al", "Lo, Pat", "Rao, Raj"]
  expect read_contacts("note,name,phone\nLeft; try 555 0199,Al,555 0101").contacts
    == [Contact { name: "Al", phone: "555 0101", note: "Left; try 555 0199" }]
  expect read_contacts("Al,555 0101; 555 0199,Acme").contacts
    == [Contact { name: "Al", phone: "555 0101; 555 0199", company: "Acme" }]
}

test "a list that was downloaded can be added to another campaign" {
  expect read_contacts("Name,Phone,Status\r\nRaj Rao,'+1 555 0102,Not taken\r\n").contacts
    == [Contact { name: "Raj Rao", phone: "+1 555 0102" }]
}

test "a note may run over lines, and is doubted only if it could be several rows" {
  expect read_contacts(
    "Al,555 0101,,\"Mornings, please\"\nBo,555 0102,,\"Mornings\nor never\""
  ).doubts.is_empty()
  expect read_contacts("Al,555 0101,,\"\r\nBo,555 0102,,\"\r\nCy,555 0103").doubts
    == ["Lines 1 to 2 are read as one row, because of their quotation marks."]
}

pub fn rounded_on(line: Int) -> Text {
  "Line {line} has a phone number that a spreadsheet has rounded. Enter the full number."
}

test "a number that a spreadsheet has rounded is reported, unless its row has a better one" {
  sheet = """
    Name;Phone;Mobile
    Jane Smith;4.47701E+11;
    Raj Rao;4,47701e+11;
    Bo Ng;4.47701E+11;07700 900123
    Ann Li;415.555.0100 ext. 12;
    """

  expect read_contacts(sheet) == Reading {
    contacts: [
      Contact { name: "Bo Ng", phone: "07700 900123" },
      Contact { name: "Ann Li", phone: "415.555.0100 ext. 12" },
    ],
    problems: [rounded_on(2), rounded_on(3)],
  }
}

test "any text can be read without a panic" (text: Text) { _ = read_contacts(text) }

// ## Generated sheets

type Wording = blank | plain | with_comma | with_two_commas
data Shape { is_surname_first: Bool, company: Wording, note: Wording }
type Shapes = List<Shape> where it.size <= 30

pub table Style | separator: Str {
  commas        | ","
  typed         | ", "
  semicolons    | ";"
  copied        | "\t"
}

fn worded(wording: Wording, word: Str) -> Text {
  match wording {
    :blank => ""
    :plain => "{word}a {word}b"
    :with_comma => "{word}a, {word}b"
    :with_two_commas => "{word}a, {word}b, {word}c"
  }
}

// No word is used twice, so each can be traced.
fn contacts_shaped(shapes: [Shape]) -> List<Contact> {
  List.filled_by(shapes.size, i => Contact {
    name: if shapes[i].is_surname_first { "Lo{i}, Pat{i}" } else { "Pat{i} Lo{i}" },
    phone: "555{i.zero_pad(4)}",
    company: worded(shapes[i].company, "firm{i}"),
    note: worded(shapes[i].note, "tip{i}"),
  })
}

fn as_line(contact: Contact, style: Style, quote: Str = "") -> Text {
  cells: List<Text> = [contact.name, contact.phone, contact.company, contact.note]
  cells.map(it => if it.is_empty() { it } else { Text("{quote}{it}{quote}") }).join(style.separator)
}

pub fn as_sheet(contacts: [Contact], style: Style, has_heading: Bool, quote: Str = "") -> Text {
  heading = if has_heading {
    ["name", "phone", "company", "note"].join(style.separator)
  } else {
    ""
  }

  "{heading}\n{contacts.map(it => as_line(it, style, quote: quote)).join("\n")}"
}

fn words_of(contact: Contact) -> Text {
  unicode.words(as_line(contact, :commas).replace(",", " ")).join(" ")
}

test "each row is either reported or kept with all its words" (
  shapes: Shapes,
  style: Style,
  has_heading: Bool,
) {
  written = contacts_shaped(shapes)
  reading = read_contacts(as_sheet(written, style, has_heading))
  expect reading.contacts.size + reading.problems.size == written.size
  for kept in reading.contacts { expect written.map(words_of).has(words_of(kept)) }
}

test "a sheet whose cells are quoted is read as it was written" (
  shapes: Shapes,
  style: Style,
  has_heading: Bool,
) {
  contacts = contacts_shaped(shapes)
  expect read_contacts(as_sheet(contacts, style, has_heading, quote: "\"")) == Reading { contacts }
}

test "cells that were copied from a spreadsheet are read as they were" (
  shapes: Shapes,
  has_heading: Bool,
) {
  contacts = contacts_shaped(shapes)
  expect read_contacts(as_sheet(contacts, :copied, has_heading)) == Reading { contacts }
}

test "a rounded number is reported as that, and doesn't spoil the next row" (
  rounded: Rounded,
  style: Style,
  has_heading: Bool,
) {
  jane = Contact { name: "Jane", phone: "555 0101" }

  // A spreadsheet quotes a cell only if it has the separator in it.
  quote = if style is :commas | :typed { "\"" } else { "" }
  sheet = as_sheet([jane, raj], style, has_heading, quote: quote)
  expect read_contacts(sheet.replace(jane.phone, rounded.written()))
    == Reading { contacts: [raj], problems: [rounded_on(2)] }
}

// ## No row is lost

// What an export may have beside a name and a number.
table Label | text: Str {
  blank     | ""
  contact   | "Contact"
  phone     | "Phone"
  mobile    | "Mobile"
  no_phone  | "No phone"
}

table Layout | heading: Str                  | row: Str {
  type_last  | "Name,Phone,Type,Prefers"     | "NAME,NUMBER,TYPE,LABEL"
  type_first | "Type,Name,Phone,Prefers"     | "TYPE,NAME,NUMBER,LABEL"
  by_contact | "Prefers,Type,Mobile,Contact" | "LABEL,TYPE,NUMBER,NAME"
}

data Labeled { has_number: Bool, kind: Label, label: Label }

fn pat_on(line: Int) -> Contact {
  Contact { name: "Pat {line}", phone: "555{line.zero_pad(4)}" }
}

fn Labeled.written(self, layout: Layout, line: Int) -> Text {
  layout.row
    .replace("NAME", pat_on(line).name)
    .replace("NUMBER", if @has_number { Text(pat_on(line).phone) } else { "" })
    .replace("TYPE", @kind.text)
    .replace("LABEL", @label.text)
}

test "a row is offered just when it has a number, whatever labels it and its neighbors have" (
  layout: Layout,
  rows: List<Labeled>,
) {
  var sheet = Text(layout.heading), expected = Reading {}
  for index, row in rows {
    line = index + 2
    sheet += "\n{row.written(layout, line)}"
    if row.has_number {
      expected.contacts.push(pat_on(line))
    } else {
      expected.problems.push("Line {line} needs a phone number.")
    }
  }

  expect read_contacts(sheet) == expected
}

// A remark begins "Line 3" or "Lines 3 to 5".
fn is_named_in(remarks: [Text], line: Int) -> Bool {
  remarks.any(remark => {
    words = remark.words().list()
    last = if words[0] == "Lines" { words[3] } else { words[1] }
    (words[1].to_int(), last.to_int()) is (some(from), some(to)) and from <= line <= to
  })
}

fn is_pointed_out(reading: Reading, line: Int) -> Bool {
  is_named_in(reading.problems + reading.doubts, line)
}

// A lookalike has a heading's own words, and no number.
type SheetLine = blank | heading(Layout) | row(Layout, Labeled) | lookalike

test "every row is offered or pointed out, but for the first heading and repeats of the one in force" (
  lines: List<SheetLine>,
) {
  written = List.filled_by(lines.size, i => match lines[i] {
    :blank => Text(" ,,")
    :heading(layout) => Text(layout.heading)
    :row(layout, row) => row.written(layout, i + 1)
    :lookalike => Text("Pat {i + 1},,Name,Mobile")
  })

  reading = read_contacts(written.join("\n"))
  var in_force: Text? = none, is_at_top = true
  for index, text in written {
    line = index + 1
    if lines[index] is :blank or is_named_in(reading.problems, line) { continue }
    if not reading.contacts.any(it => it.phone == pat_on(line).phone) {
      // With no heading above it, a row that has its number where README.md says isn't one.
      is_first_heading =
        is_at_top and lines[index] is not :row(:type_last, Labeled { has_number: true, .. })
      expect is_pointed_out(reading, line) == not (is_first_heading or text == in_force)
      in_force = text
    }

    is_at_top = false
  }
}

test "a row isn't lost between two ditto marks" (
  are_dittos: List<Bool>,
  style: Style,
  has_heading: Bool,
) {
  contacts = List.filled_by(are_dittos.size, i => Contact {
    ..pat_on(i + 2),
    note: if are_dittos[i] { "\"" } else { "Mornings" },
  })

  reading = read_contacts(as_sheet(contacts, style, has_heading))
  if are_dittos.count(it => it) % 2 == 1 {
    expect reading.contacts.is_empty() and reading.problems[0].contains("can't be read")
    return
  }

  for index, contact in contacts {
    expect reading.contacts.has(contact) or is_pointed_out(reading, index + 2)
  }
}
