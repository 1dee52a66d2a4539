// Saves prospects and their results, or the do-not-call list, as a spreadsheet.
import csv
import ../../src/do_not_call { ShownEntry }
import ../../src/prospects { Prospect }
import ./parts { do_not_call_label, letter, outcome_label, progress_label }

pub fn save_prospects(prospects: [Prospect]) {
  var sheet = csv.Writer.for_people(',', [:words, :words, :words, :words])
  sheet.write_row([
    "Name", "Phone", "Company", "Note", "Status", "Caller", "Version", "Result", "Time ends",
    "Do not call",
  ])
  for prospect in prospects { sheet.write_row(cells(prospect)) }
  save("prospects.csv", edit sheet)
}

pub fn save_entries(entries: [ShownEntry]) {
  var sheet =
    csv.Writer.for_people(',', [:codes, :words, :general, :words, :words, :words, :general, :words])
  sheet.write_row([
    "Phone", "Listed by", "Listed", "Prospect", "Campaign", "Lifted by", "Lifted", "Reason",
  ])
  for entry in entries {
    lifted_at: Text = if entry.lifted_at is some(at) { "{at}" } else { "" }
    sheet.write_row([
      entry.phone,
      entry.listed_by,
      "{entry.listed_at}",
      entry.prospect,
      entry.campaign,
      entry.lifted_by,
      lifted_at,
      entry.reason,
    ])
  }

  save("do-not-call.csv", edit sheet)
}

fn save(name: Str, edit sheet: csv.Writer) {
  // Excel needs the byte-order mark to read the file as UTF-8.
  Files.download(Files.from_bytes(name, "text/csv", "\u{feff}{sheet.take_text()}"))
}

fn cells(prospect: Prospect) -> List<Text> {
  contact = prospect.contact
  known: List<Text> = [
    contact.name,
    contact.phone,
    contact.company,
    contact.note,
    progress_label(prospect.progress),
  ]
  (some(version), some(ends_at)) =
    (prospect.version, prospect.ends_at) else return known + ["", "", "", "", ""]
  known + [
    prospect.caller,
    letter(version),
    outcome_label(prospect.outcome),
    "{ends_at}",
    do_not_call_label(prospect.is_do_not_call),
  ]
}
