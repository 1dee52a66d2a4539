// Reads prospects from a CSV file, or from cells that were copied out of a spreadsheet.
import csv
import unicode
import ../../share/phone { digits, is_rounded, least_digits }
import ../../src/records { Company, Contact, ContactName, Note }
import ./cells { BadRow, cell, filled_cells, first_number }

// Every row gives a contact, a problem or a doubt, unless it's blank, the first heading or a repeat
// of the heading in force. A problem's row is left out, and a doubt's may have been misread.
pub data Reading {
  contacts: List<Contact> = [],
  problems: List<Text> = [],
  doubts: List<Text> = [],
}

// Where each field is in a row. The defaults are for a sheet that has no heading.
data Columns {
  titles: List<Text> = [],
  name_parts: List<Int> = [0],
  phones: List<Int> = [1],  // in the order that they're tried
  company: Int? = 2,
  note: Int? = 3,
  count: Int = 4,
}

const separators: [csv.Separator] = [',', ';', '\t', '|']
const lines_sampled = 20
const letters = ascii_set_where(it => it is 'a'..='z' | 'A'..='Z')

pub fn read_contacts(text: Str) -> Reading {
  read_rows(text) catch e {
    Reading { problems: ["Line {e.line} can't be read. Check its quotation marks."] }
  }
}

fn read_rows(text: Str) -> Reading {
  separator = separator_of(text)
  leniency = csv.Leniency { quotes: :allow_bare, trim_around_quotes: true }
  repaired = csv.repair(text, separator, leniency)
  var reader = csv.reader(repaired, separator), reading = Reading {}, columns = Columns {}
  while reader.next() {
    if reader.row.all(it => it.is_blank()) { continue }

    // Two ditto marks quote all that's between them, which makes one cell of several rows.
    if reader.row.any(it => it.has('\n') and it.has(separator)) {
      last_line = reader.line + reader.row.sum(it => it.bytes.count(byte => byte == '\n'))
      reading.doubts.push(
        "Lines {reader.line} to {last_line} are read as one row, because of their quotation marks."
      )
    }

    is_at_top = columns.titles.is_empty() and reading.contacts.is_empty()
    if as_heading(reader.row) is some(named) and not is_prospect(reader.row, columns, is_at_top) {
      if not is_at_top and named.titles != columns.titles {
        reading.doubts.push("Line {reader.line} is taken for a new heading.")
      }

      columns = named
      continue
    }

    reading.contacts.push(as_contact(reader.row, columns)) catch BadRow(bad) {
      reading.problems.push("Line {reader.line} {bad.reason}.")
    }
  }

  reading
}

// Whether a row that has a heading's words is a prospect all the same. An export may give a row's
// type as "Contact", and a note may say "Prefers phone". README.md has this rule, and its limit.
fn is_prospect(row: [Text], columns: Columns, is_at_top: Bool) -> Bool {
  titles = titles_in(row)
  numbers = filled_cells(row, columns.phones).filter(it => digits(it).size >= least_digits)
  has_name_title = name_columns(titles.filter(it => it != "contact")) is not none
    or titles_in(filled_cells(row, columns.name_parts + columns.phones)).has("contact")

  // At the top, the phone's column is only a guess, and may hold a title such as "Sales 2025-2026".
  if is_at_top {
    is_plain_heading = has_name_title and titles.any(is_main_phone)
    return not is_plain_heading and numbers.any(it => it.find_in(letters) is none)
  }

  not numbers.is_empty() or not has_name_title
}

// With no heading to go by, csv.guess_separator can take the commas within cells for separators.
fn separator_of(text: Str) -> csv.Separator {
  var lines = text.lines().filter(it => not it.is_blank())
  lines.truncate(lines_sampled)
  for line in lines {
    if separators.first_where(it => is_heading(line, it)) is some(separator) { return separator }
  }

  votes = lines.filter_map(separator_before_number)
  votes.max_by(vote => votes.count(it => it == vote)) else ','
}

fn is_heading(line: Str, separator: csv.Separator) -> Bool {
  if separator_before_number(line) is some(used) and used != separator { return false }

  // The wrong separator leaves pieces such as "Role;Phone", which would pass for a phone's title.
  pieces = line.split(separator).list().filter(piece => not separators.any(it => piece.has(it)))
  as_heading(pieces.map(it => Text(it))) is not none
}

fn separator_before_number(line: Str) -> csv.Separator? {
  // The comma is tried last, since a rounded number such as 4,47701E+11 has one inside it.
  for separator in reverse separators {
    if line.has(separator) and line.split(separator).list().any(is_rounded) { return separator }
  }

  var latest: csv.Separator? = none, digits_since = 0
  for byte in line.bytes {
    if separators.first_where(it => it == byte) is some(separator) {
      latest = separator
      digits_since = 0
    } else if byte.is_digit() {
      digits_since += 1
      if digits_since == least_digits { return latest }
    }
  }

  none
}

fn as_heading(row: [Text]) -> Columns? {
  titles = titles_in(row)
  phones = phone_columns(titles)
  if phones.is_empty() { return none }

  Columns {
    titles,
    name_parts: try name_columns(titles),
    phones,
    company: titles.find_where(it => it is "company" | "company name" | "organization"),
    note: titles.find_where(it => it is "note" | "notes"),
    count: row.size,
  }
}

fn titles_in(row: [Text]) -> List<Text> { row.map(as_title) }

// Cells from a web page or a mail have all kinds of space, some with no width. One that comes
// before a quoted title leaves its quotation marks in the cell.
fn as_title(text: Str) -> Text {
  words = unicode.split_where(
    text.replace("\"", ""),
    it => it.is_space() or unicode.is_default_ignorable(it),
  )
  words.filter(it => not it.is_empty()).join(" ").lower_ascii()
}

fn name_columns(titles: [Text]) -> List<Int>? {
  whole = titles.find_where(it => it is "name" | "full name" | "contact" | "contact name")
  if whole is some(at) { return [at] }

  [try titles.find("first name"), try titles.find("last name")]
}

// The main ones come first, since another, such as "Company Phone", may be a switchboard.
fn phone_columns(titles: [Text]) -> List<Int> {
  var main = List<Int>(), others = List<Int>()
  for at, title in titles {
    if is_main_phone(title) {
      main.push(at)
    } else if title.ends_with("phone") or title.ends_with("phone number") {
      others.push(at)
    }
  }

  main + others
}

fn is_main_phone(title: Str) -> Bool { title is "phone" | "phone number" | "telephone" | "mobile" }

fn as_contact(row: [Text], columns: Columns) -> Contact {
  name = ContactName.of(filled_cells(row, columns.name_parts).join(" "))
    else fail BadRow { reason: "needs a name of up to 100 characters" }
  phone = first_number(filled_cells(row, columns.phones))
  company = Company.of(cell(row, columns.company))
    else fail BadRow { reason: "has a company of over 100 characters" }
  note = Note.of(cell(row, columns.note))
    else fail BadRow { reason: "has a note of over 500 characters" }
  if row.find_last_where(it => not it.is_blank()) is some(last) and last >= columns.count {
    fail BadRow {
      reason: "has more than {columns.count} cells. Put quotation marks around any that has a comma, or give each column a heading",
    }
  }

  Contact { name, phone, company, note }
}
