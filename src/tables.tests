// Steps for the scenes that use a lead's table of prospects, or of do-not-call entries.
import csv
import test_tabs { BrowserTab, css }
import unicode
import server/scenarios { wait }

// What tells one row from another, in each of those tables.
pub const name_cells: Literal = ".who > :first-child"
pub const phone_cells: Literal = "tbody td:first-child"

pub fn search_for(tab: BrowserTab, search: Str) {
  tab.type("Search", search)
  wait(1s)
}

// Searches, and returns these cells of the rows that are found.
pub fn found_by(tab: BrowserTab, search: Str, cells: Literal) -> List<Text> {
  search_for(tab, search)
  tab.texts(css(cells))
}

// Ticks this choice of a filter, or takes its tick off.
pub fn toggle(tab: BrowserTab, filter: Str, choice: Str) {
  tab.click(css("button:not(th *)", showing: filter))
  tab.click(css("label", showing: choice))
  tab.press("escape")
}

// Presses Download, and returns the file's rows with a | between their cells.
pub fn downloaded(tab: BrowserTab) -> List<Text> {
  tab.click("Download")
  file = tab.downloads().last() else panic("nothing was downloaded")
  csv.rows(file.text(), ',').map(row => row.join("|"))
}

pub fn downloaded_column(tab: BrowserTab, column: Size) -> List<Text> {
  downloaded(tab).map(row => Text(row.split('|').list()[column]))
}

// Searches a table for each word that it shows, apart from the time of day, which isn't searched.
pub fn check_each_word_finds_its_rows(tab: BrowserTab) {
  rows = words_by_row(tab)
  expect rows.size > 1 and rows.all(words => words.size > 4)
  for word in Set.of(rows.flat_map(words => words)) {
    search_for(tab, word)
    found = words_by_row(tab)
    expect rows.filter(it => it.has(word) and not found.has(it)) == []
  }
}

fn words_by_row(tab: BrowserTab) -> List<List<Text>> {
  List.filled_by(tab.count(css("tbody tr")), i => {
    cells = "tbody tr:nth-child({i + 1}) td"
    texts = tab.texts(css("{cells}:not(:has(*)), {cells} :not(:has(*), button)")).join(" ")
    unicode.words(texts.replace(",", ""))
      .filter(it => not it.has(':') and it is not "AM" | "PM")
      .map(it => Text(it))
  })
}
