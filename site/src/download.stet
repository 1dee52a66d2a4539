// Saves prospects and their results as a spreadsheet.
import csv
import ../../src/prospects { Prospect }
import ./parts { letter, outcome_label, progress_label }

pub fn save_prospects(prospects: [Prospect]) {
  var sheet = csv.Writer.for_people(',', [:words, :words, :words, :words])
  sheet.write_row([
    "Name", "Phone", "Company", "Note", "Status", "Caller", "Version", "Result", "Time ends",
  ])
  for prospect in prospects { sheet.write_row(cells(prospect)) }

  // Excel needs the byte-order mark to read the file as UTF-8.
  Files.download(Files.from_bytes("prospects.csv", "text/csv", "\u{feff}{sheet.take_text()}"))
}

fn cells(prospect: Prospect) -> List<Text> {
  contact = prospect.contact
  known: List<Text> = [
    contact.name,
    contact.phone,
    contact.company,
    contact.note,
    progress_label(prospect.progress),
  ]
  (some(version), some(ends_at)) =
    (prospect.version, prospect.ends_at) else return known + ["", "", "", ""]
  known + [prospect.caller, letter(version), outcome_label(prospect.outcome), "{ends_at}"]
}
