// Reads prospects from a CSV file, or from cells that were copied out of a spreadsheet.
import csv
import unicode
import ../../src/records { Company, Contact, ContactName, Note, Phone }

// Every row but the heading, and any that's blank, gives either a contact or a problem.
pub data Reading { contacts: List<Contact> = [], problems: List<Text> = [] }

// Where each field is in a row. The defaults are for a sheet that has no heading.
data Columns { name: Int = 0, phone: Int = 1, company: Int? = 2, note: Int? = 3, count: Int = 4 }

data BadRow { reason: Text }

pub fn read_contacts(text: Str) -> Reading {
  // The guess can take the commas within cells for separators. A tab is seldom anything else.
  guess = csv.guess_separator(text)
  separators: [csv.Separator] = ['\t', guess, ';']
  for separator in separators {
    reading = read_with(text, separator)
    if reading.contacts.size > reading.problems.size { return reading }
  }

  read_with(text, guess)
}

fn read_with(text: Str, separator: csv.Separator) -> Reading {
  read_rows(text, separator) catch e {
    Reading { problems: ["Line {e.line} can't be read. Check its quotation marks."] }
  }
}

fn read_rows(text: Str, separator: csv.Separator) -> Reading {
  leniency = csv.Leniency { quotes: :allow_bare, trim_around_quotes: true }
  repaired = csv.repair(text, separator, leniency)
  var reader = csv.reader(repaired, separator), reading = Reading {}, columns = Columns {}
  while reader.next() {
    if reader.row.all(it => it.is_blank()) { continue }
    if as_heading(reader.row) is some(named) {
      columns = named
      continue
    }

    reading.contacts.push(as_contact(reader.row, columns)) catch BadRow(bad) {
      reading.problems.push("Line {reader.line} {bad.reason}.")
    }
  }

  reading
}

fn as_heading(row: [Text]) -> Columns? {
  titles = row.map(it => it.trim().lower_ascii())
  Columns {
    name: try titles.find_where(it => it is "name" | "full name" | "contact" | "contact name"),
    phone: try titles.find_where(it => it is "phone" | "phone number" | "telephone" | "mobile"),
    company: titles.find_where(it => it is "company" | "company name" | "organization"),
    note: titles.find_where(it => it is "note" | "notes"),
    count: row.size,
  }
}

fn as_contact(row: [Text], columns: Columns) -> Contact {
  name = ContactName.of(cell(row, columns.name))
    else fail BadRow { reason: "needs a name of up to 100 characters" }
  phone = Phone.of(cell(row, columns.phone)) else fail BadRow { reason: "needs a phone number" }
  company = Company.of(cell(row, columns.company))
    else fail BadRow { reason: "has a company of over 100 characters" }
  note = Note.of(cell(row, columns.note))
    else fail BadRow { reason: "has a note of over 500 characters" }
  if row.find_last_where(it => not it.is_blank()) is some(last) and last >= columns.count {
    fail BadRow {
      reason: "has more than {columns.count} cells. Put quotation marks around any that has a comma, or give each column a heading",
    }
  }

  Contact { name, phone, company, note }
}

// A row may leave off its last cells. One from our own download may have a ' that guards a formula.
fn cell(row: [Text], column: Int?) -> Text {
  at = column else return ""
  unicode.trim(csv.unescape_formula(row.get(at) else ""))
}
