// Which rows of a sheet are headings, and which columns they name.
//
// A heading has a title for the name and one for the phone. So can a prospect's row, since an
// export may give its type as "Contact", and its note as "Prefers phone". `first_heading` and
// `later_heading` tell the two apart. README.md has each one's rule, and its limits.
import unicode
import ../../share/phone { digits, least_digits }
import ./cells { filled_cells }

// Where each field is in a row.
pub data Columns {
  titles: List<Text>,
  name_parts: List<Int>,
  phones: List<Int>,  // in the order that they're tried
  company: Int?,
  note: Int?,
  count: Int,
}

// These hold until there's a heading.
pub const guessed_columns = Columns {
  titles: [],
  name_parts: [0],
  phones: [1],
  company: 2,
  note: 3,
  count: 4,
}

pub fn Columns.are_guessed(self) -> Bool { @titles.is_empty() }

const letters = ascii_set_where(it => it is 'a'..='z' | 'A'..='Z')

// For a row with no heading or prospect above it. The phone's column is only a guess there, and may
// hold a title such as "Sales 2025-2026", or even "2025-2026".
pub fn first_heading(row: [Text]) -> Columns? {
  named = try columns_titled(row)
  has_bare_number = numbers_in(row, guessed_columns).any(it => it.find_in(letters) is none)
  has_sure_titles = has_sure_name_title(row, guessed_columns) and named.titles.any(is_main_phone)
  if not has_bare_number or has_sure_titles { named } else { none }
}

// For any other row, which is judged by the columns that are in force above it.
pub fn later_heading(row: [Text], in_force: Columns) -> Columns? {
  named = try columns_titled(row)
  has_number = not numbers_in(row, in_force).is_empty()
  if not has_number and has_sure_name_title(row, in_force) { named } else { none }
}

fn numbers_in(row: [Text], columns: Columns) -> List<Text> {
  filled_cells(row, columns.phones).filter(it => digits(it).size >= least_digits)
}

// "Contact" counts only in the name's column or a phone's, since elsewhere it may be a row's type.
fn has_sure_name_title(row: [Text], columns: Columns) -> Bool {
  name_columns(titles_in(row).filter(it => it != "contact")) is not none
    or titles_in(filled_cells(row, columns.name_parts + columns.phones)).has("contact")
}

// ## Titles

// Returns none unless the row has a title for the name and one for the phone.
pub fn columns_titled(row: [Text]) -> Columns? {
  titles = titles_in(row)
  phones = phone_columns(titles)
  if phones.is_empty() { return none }

  Columns {
    titles,
    name_parts: try name_columns(titles),
    phones,
    company: titles.find_where(it => it is "company" | "company name" | "organization"),
    note: titles.find_where(it => it is "note" | "notes"),
    count: row.size,
  }
}

fn titles_in(row: [Text]) -> List<Text> { row.map(as_title) }

// Cells from a web page or a mail have all kinds of space, some with no width. One that comes
// before a quoted title leaves its quotation marks in the cell.
fn as_title(text: Str) -> Text {
  words = unicode.split_where(
    text.replace("\"", ""),
    it => it.is_space() or unicode.is_default_ignorable(it),
  )
  words.filter(it => not it.is_empty()).join(" ").lower_ascii()
}

fn name_columns(titles: [Text]) -> List<Int>? {
  whole = titles.find_where(it => it is "name" | "full name" | "contact" | "contact name")
  if whole is some(at) { return [at] }

  [try titles.find("first name"), try titles.find("last name")]
}

// The main ones come first, since another, such as "Company Phone", may be a switchboard.
fn phone_columns(titles: [Text]) -> List<Int> {
  var main = List<Int>(), others = List<Int>()
  for at, title in titles {
    if is_main_phone(title) {
      main.push(at)
    } else if title.ends_with("phone") or title.ends_with("phone number") {
      others.push(at)
    }
  }

  main + others
}

fn is_main_phone(title: Str) -> Bool { title is "phone" | "phone number" | "telephone" | "mobile" }
