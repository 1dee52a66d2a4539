// Reads the cells that a lead pastes, whether they're prospects or numbers not to call.
import csv
import unicode
import ../../share/phone { is_rounded }
import ../../src/records { Phone }

// The reason follows the row's line, as in "Line 3 needs a phone number."
pub data BadRow { reason: Text }

// A cell from our own download may have a ' that guards a formula.
pub fn cleaned(text: Str) -> Text { unicode.trim(csv.unescape_formula(text)) }

// A row may leave off its last cells.
pub fn cell(row: [Text], column: Int?) -> Text {
  at = column else return ""
  cleaned(row.get(at) else "")
}

pub fn filled_cells(row: [Text], columns: [Int]) -> List<Text> {
  columns.map(it => cell(row, it)).filter(it => not it.is_empty())
}

pub fn first_number(cells: [Text]) -> Phone {
  for text in cells {
    if not is_rounded(text) and Phone.of(text) is some(phone) { return phone }
  }

  if cells.any(is_rounded) {
    fail BadRow {
      reason: "has a phone number that a spreadsheet has rounded. Enter the full number",
    }
  }

  fail BadRow { reason: "needs a phone number" }
}
