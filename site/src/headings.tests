// Each test reads a whole sheet, since a heading shows only in how the rows below it are read.
import ./spreadsheet { as_sheet, raj, read_contacts, Reading, rounded_on, Style, zoe }

type Contact = spreadsheet.PageContact

// ## The columns that a heading names

test "a heading can put the columns in any order, among others" {
  file = "Notes,Id,Phone Number,Company Name,Name\nMornings,77777,555 0101,Acme,\"Hart, Zoë\"\n"
  expect read_contacts(file) == Reading { contacts: [zoe] }
  expect read_contacts("phone;name;city\n555 0102;Raj Rao;Leeds") == Reading { contacts: [raj] }
}

test "a heading that ends in phone is the phone's, and an account's number isn't rung" {
  jane = Contact { name: "Jane Smith", phone: "415 555 0100" }
  expect read_contacts("Name,Account ID,Direct Phone\nJane Smith,0012345,415 555 0100")
    == Reading { contacts: [jane] }
  expect read_contacts("Name,Company,Work Phone\nJane Smith,Acme,415 555 0100")
    == Reading { contacts: [Contact { ..jane, company: "Acme" }] }
}

test "a no-break space in a title doesn't make an import take the switchboard or an id" {
  (space, separator) = (each("\u{a0}", "\u{202f}"), each("\t", ","))
  al = Contact { name: "Al Ray", phone: "415 555 0100" }
  switchboard = "Name|Phone_|Company Phone\nAl Ray|415 555 0100|212 555 0000"
  expect read_contacts(switchboard.replace("_", space).replace("|", separator))
    == Reading { contacts: [al] }
  account = "_Name_|Account ID|Phone_number|Company_name\nAl Ray|0012345|415 555 0100|Acme"
  expect read_contacts(account.replace("_", space).replace("|", separator))
    == Reading { contacts: [Contact { ..al, company: "Acme" }] }
}

test "a row's best number is used, and its first and last names are joined" {
  sheet = """
    First Name,Last Name,Company Phone,Phone,Mobile
    Jane,Smith,415 555 0100,415 555 0101,415 555 0102
    Raj,Rao,415 555 0100,,415 555 0103
    ,Li,415 555 0100,n/a,
    Bo,Ng,,,
    """

  expect read_contacts(sheet) == Reading {
    contacts: [
      Contact { name: "Jane Smith", phone: "415 555 0101" },
      Contact { name: "Raj Rao", phone: "415 555 0103" },
      Contact { name: "Li", phone: "415 555 0100" },
    ],
    problems: ["Line 5 needs a phone number."],
  }
}

type Meaning = main_phone | other_phone | no_phone

table Title    | text: Str           | meaning: Meaning {
  phone        | "Phone"             | :main_phone
  phone_number | "phone number"      | :main_phone
  telephone    | "Telephone"         | :main_phone
  mobile       | "MOBILE"            | :main_phone
  direct       | "Direct Phone"      | :other_phone
  work         | "WORK PHONE NUMBER" | :other_phone
  cellphone    | "Cellphone"         | :other_phone
  account      | "Account ID"        | :no_phone
  bill         | "Phone bill"        | :no_phone
  fax          | "Fax number"        | :no_phone
}

type Filling = number | blank | words | too_short | too_long | rounded
data Column { title: Title, filling: Filling }
type FewColumns = List<Column> where it.size <= 5

table Naming | titles: Str                 | cells: Str           | name: Str {
  whole      | "Name"                      | "Jane Smith"         | "Jane Smith"
  halves     | "First Name/Last Name"      | "Jane/Smith"         | "Jane Smith"
  last_first | "LAST NAME/first name"      | "Smith/Jane"         | "Jane Smith"
  only_first | "First Name/Last Name"      | "Jane/ "             | "Jane"
  only_last  | "First Name/Last Name"      | "/Smith"             | "Smith"
  all_three  | "First Name/Last Name/Name" | "J/S/Dr. Jane Smith" | "Dr. Jane Smith"
}

// No number is used twice, so each can be traced to its column.
fn filled(filling: Filling, column: Int) -> Text {
  match filling {
    :number => "555 01{column.zero_pad(2)}"
    :blank => ""
    :words => "n/a"
    :too_short => "1234"
    :too_long => "5".repeat(41)
    :rounded => "4.47701E+11"
  }
}

test "a row gets its name, and its first good number with the main phone columns tried first" (
  before: FewColumns,
  naming: Naming,
  after: FewColumns,
  style: Style,
) {
  var columns: List<Column> = before + after
  if columns.all(it => it.title.meaning is :no_phone) {
    columns.push(Column { title: :direct, filling: :number })
  }

  var titles = columns.map(it => Text(it.title.text))
  var cells = List.filled_by(columns.size, i => filled(columns[i].filling, i))
  titles.insert(before.size, naming.titles.replace("/", style.separator))
  cells.insert(before.size, naming.cells.replace("/", style.separator))
  reading = read_contacts("{titles.join(style.separator)}\n{cells.join(style.separator)}")

  main = columns.find_where(it => it.filling is :number and it.title.meaning is :main_phone)
  other = columns.find_where(it => it.filling is :number and it.title.meaning is :other_phone)
  if (if main is none { other } else { main }) is some(best) {
    expect reading
      == Reading { contacts: [Contact { name: naming.name, phone: filled(:number, best) }] }
  } else if columns.any(it => it.filling is :rounded and it.title.meaning is not :no_phone) {
    expect reading == Reading { problems: [rounded_on(2)] }
  } else {
    expect reading == Reading { problems: ["Line 2 needs a phone number."] }
  }
}

// All of Unicode's spaces that stay on one line, and those that have no width.
const spaces = " \u{a0}\u{1680}\u{2000}\u{2001}\u{2002}\u{2003}\u{2004}\u{2005}\u{2006}\u{2007}\u{2008}\u{2009}\u{200a}\u{202f}\u{205f}\u{3000}"
const spaces_of_no_width = "\u{180e}\u{200b}\u{2060}\u{feff}"

// Each _ is the next of these, in turn.
fn spaced(heading: Str, picks: [u8]) -> Text {
  kinds = unicode.graphemes(spaces + spaces_of_no_width).list()
  var text = ""
  for at, piece in heading.split('_').list() {
    if at > 0 { text += kinds[picks[at % picks.size] % kinds.size] }
    text += piece
  }

  text
}

test "a sheet is read the same whatever kinds of space its titles have" (
  naming: Naming,
  phone: Title,
  picks: [u8; 7],
  is_quoted: Bool,
  style: Style,
) {
  titles = "{naming.titles}/Company Phone/{phone.text}/Company name/Notes".split('/').list()
  gapped = titles.map(it => Text("{it.replace(" ", "_")}_"))
  heading =
    gapped.map(it => Text(if is_quoted { "_\"{it}\"" } else { "_{it}" })).join(style.separator)
  row = "{naming.cells}/555 0000/555 0101/Acme/Mornings".replace("/", style.separator)
  plain = read_contacts("{titles.join(style.separator)}\n{row}\n{row}")
  expect plain.contacts.size == 2
  expect read_contacts(
    "{spaced(heading, picks)}\n{row}\n{spaced(heading, picks.reversed())}\n{row}"
  ) == plain
}

// ## Which row is the first heading

test "a heading may follow a report's title" {
  expect read_contacts("Spring list\nId,Contact,Work Phone\n77777,Raj Rao,555 0102")
    == Reading { contacts: [raj], problems: ["Line 1 needs a phone number."] }
}

test "a heading may have a number or a comma in it" {
  heading = each(
    "Name;Sales 2025-2026;Phone",
    "Name;Sales 2025-2026;Work Phone",
    "Name;2025-2026;Phone",
    "Name;Role, contact, rank;Phone",
  )

  expect read_contacts("{heading}\nRaj Rao;12000;555 0102") == Reading { contacts: [raj] }
}

test "a sheet with no heading may begin with a note that ends in phone" {
  expect read_contacts("Al,555 0101,Contact,Prefers phone").contacts
    == [Contact { name: "Al", phone: "555 0101", company: "Contact", note: "Prefers phone" }]
}

test "a sheet with no heading may label its first row Contact and Mobile" {
  expect read_contacts("Al,555 0101,Contact,Mobile").contacts
    == [Contact { name: "Al", phone: "555 0101", company: "Contact", note: "Mobile" }]
}

test "a sheet with no heading loses a first row that can't be told from one" {
  first = each("Bo,,Contact,Mobile", "Al,555 0101,Name,Mobile")
  expect read_contacts(first) == Reading {}
}

// ## Which rows are later headings

test "a heading may follow another sheet's rows" {
  expect read_contacts("Name,Phone\nRaj Rao,555 0102\nWork Phone,Contact\n555 0102,Raj Rao")
    == Reading { contacts: [raj, raj], doubts: ["Line 3 is taken for a new heading."] }
}

test "below the top, Contact is a title only in the name's column or a phone's" {
  first = "Name,Phone\nRaj Rao,555 0102"
  expect read_contacts("{first}\nId,Contact,Work Phone\n77777,Raj Rao,555 0102")
    == Reading { contacts: [raj, raj], doubts: ["Line 3 is taken for a new heading."] }
  expect read_contacts("{first}\nId,Phone,Contact")
    == Reading { contacts: [raj], problems: ["Line 3 needs a phone number."] }
}

test "a prospect's row isn't taken for a heading" {
  best_by = each("Mobile", "Prefers phone")
  sheet = "Name,Phone,Type,Best by\nAl,555 0101,Contact,{best_by}\nRaj Rao,555 0102,Lead,Email"
  expect read_contacts(sheet)
    == Reading { contacts: [Contact { name: "Al", phone: "555 0101" }, raj] }
}

test "a prospect with no number is reported, though their note ends in phone" {
  sheet = "Name,Phone,Type,Note\nBo,{each("", "n/a", "4E+11")},Contact,No phone\nRaj Rao,555 0102,Contact,"
  reading = read_contacts(sheet)
  expect reading.contacts == [raj] and reading.problems.size == 1
  expect reading.problems[0].starts_with("Line 2 ")
}

test "a prospect with no number is reported, and the rows after them are still offered" {
  sheet = """
    Type,Name,Phone,Phone type
    Contact,Al Ray,415 555 0100,Mobile
    Contact,Bo Lin,,Mobile
    Contact,Cy Orr,415 555 0102,Mobile
    Contact,Di Fox,415 555 0103,Mobile
    """

  expect read_contacts(sheet) == Reading {
    contacts: [
      Contact { name: "Al Ray", phone: "415 555 0100" },
      Contact { name: "Cy Orr", phone: "415 555 0102" },
      Contact { name: "Di Fox", phone: "415 555 0103" },
    ],
    problems: ["Line 3 needs a phone number."],
  }
}

test "of 500 rows that end in a heading's words, only the one with no number is left out" {
  var people = List.filled_by(500, i => Contact { name: "Pat {i}", phone: "555{i.zero_pad(4)}" })
  var rows = people.map(it => Text("{it.name},{it.phone},Contact,Phone"))
  rows[9] = "{people.remove(9).name},,Contact,Phone"
  expect read_contacts("Name,Phone,Type,Prefers\n{rows.join("\n")}")
    == Reading { contacts: people, problems: ["Line 11 needs a phone number."] }
}

table Lookalike | text: Str {
  name          | "Name"
  contact       | "Contact"
  mobile        | "Mobile"
  company       | "Bell Telephone"
  advice        | "Ask for her phone number"
  checklist     | "Confirm address, name, phone"
}

data Lookalikes { company: Lookalike, note: Lookalike }
type FewLookalikes = List<Lookalikes> where it.size <= 30

test "prospects are read as they were written, though their cells have a heading's words" (
  rows: FewLookalikes,
  style: Style,
  has_heading: Bool,
) {
  contacts = [raj] + List.filled_by(rows.size, i => Contact {
    name: "Pat {i}",
    phone: "555{i.zero_pad(4)}",
    company: rows[i].company.text,
    note: rows[i].note.text,
  })

  expect read_contacts(as_sheet(contacts, style, has_heading, quote: "\"")) == Reading { contacts }
}
