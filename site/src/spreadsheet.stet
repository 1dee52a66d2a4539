// Reads prospects from a CSV file, or from cells that were copied out of a spreadsheet.
import csv
import ../../share/phone { is_rounded, least_digits }
import ../../src/records { Company, Contact, ContactName, Note }
import ./cells { BadRow, cell, filled_cells, first_number }
import ./headings { Columns, columns_titled, first_heading, guessed_columns, later_heading }

// Every row gives a contact, a problem or a doubt, unless it's blank, the first heading or a repeat
// of the heading in force. A problem's row is left out, and a doubt's may have been misread.
pub data Reading {
  contacts: List<Contact> = [],
  problems: List<Text> = [],
  doubts: List<Text> = [],
}

pub fn read_contacts(text: Str) -> Reading {
  read_rows(text) catch e {
    Reading { problems: ["Line {e.line} can't be read. Check its quotation marks."] }
  }
}

fn read_rows(text: Str) -> Reading {
  separator = separator_of(text)
  leniency = csv.Leniency { quotes: :allow_bare, trim_around_quotes: true }
  repaired = csv.repair(text, separator, leniency)
  var reader = csv.reader(repaired, separator), reading = Reading {}, columns = guessed_columns
  while reader.next() {
    if reader.row.all(it => it.is_blank()) { continue }
    if doubt_about_dittos(reader.row, reader.line, separator) is some(doubt) {
      reading.doubts.push(doubt)
    }

    is_at_top = columns.are_guessed() and reading.contacts.is_empty()
    heading = if is_at_top { first_heading(reader.row) } else { later_heading(reader.row, columns) }
    if heading is some(named) {
      if not is_at_top and named.titles != columns.titles {
        reading.doubts.push("Line {reader.line} is taken for a new heading.")
      }

      columns = named
      continue
    }

    reading.contacts.push(as_contact(reader.row, columns)) catch BadRow(bad) {
      reading.problems.push("Line {reader.line} {bad.reason}.")
    }
  }

  reading
}

// Two ditto marks quote all that's between them, which makes one cell of several rows.
fn doubt_about_dittos(row: [Text], line: Int, separator: csv.Separator) -> Text? {
  if not row.any(it => it.has('\n') and it.has(separator)) { return none }

  last_line = line + row.sum(it => it.bytes.count(byte => byte == '\n'))
  "Lines {line} to {last_line} are read as one row, because of their quotation marks."
}

fn as_contact(row: [Text], columns: Columns) -> Contact {
  name = ContactName.of(filled_cells(row, columns.name_parts).join(" "))
    else fail BadRow { reason: "needs a name of up to 100 characters" }
  phone = first_number(filled_cells(row, columns.phones))
  company = Company.of(cell(row, columns.company))
    else fail BadRow { reason: "has a company of over 100 characters" }
  note = Note.of(cell(row, columns.note))
    else fail BadRow { reason: "has a note of over 500 characters" }
  if row.find_last_where(it => not it.is_blank()) is some(last) and last >= columns.count {
    fail BadRow {
      reason: "has more than {columns.count} cells. Put quotation marks around any that has a comma, or give each column a heading",
    }
  }

  Contact { name, phone, company, note }
}

// ## Which separator a sheet has

const separators: [csv.Separator] = [',', ';', '\t', '|']
const lines_sampled = 20

// With no heading to go by, csv.guess_separator can take the commas within cells for separators.
fn separator_of(text: Str) -> csv.Separator {
  var lines = text.lines().filter(it => not it.is_blank())
  lines.truncate(lines_sampled)
  for line in lines {
    if separators.first_where(it => splits_into_titles(line, it)) is some(separator) {
      return separator
    }
  }

  votes = lines.filter_map(separator_before_number)
  votes.max_by(vote => votes.count(it => it == vote)) else ','
}

fn splits_into_titles(line: Str, separator: csv.Separator) -> Bool {
  if separator_before_number(line) is some(used) and used != separator { return false }

  // The wrong separator leaves pieces such as "Role;Phone", which would pass for a phone's title.
  pieces = line.split(separator).list().filter(piece => not separators.any(it => piece.has(it)))
  columns_titled(pieces.map(it => Text(it))) is not none
}

fn separator_before_number(line: Str) -> csv.Separator? {
  // The comma is tried last, since a rounded number such as 4,47701E+11 has one inside it.
  for separator in reverse separators {
    if line.has(separator) and line.split(separator).list().any(is_rounded) { return separator }
  }

  var latest: csv.Separator? = none, digits_since = 0
  for byte in line.bytes {
    if separators.first_where(it => it == byte) is some(separator) {
      latest = separator
      digits_since = 0
    } else if byte.is_digit() {
      digits_since += 1
      if digits_since == least_digits { return latest }
    }
  }

  none
}
