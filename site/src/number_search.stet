// Lets a lead's tables find a phone number however it's written.
//
// A table's search only matches text. So each row has an `extra_search_text`, which its phone's
// column lists under `also_shows` and never draws. That's the number's digits, or else the search
// itself, if that fits the number in a way that text can't, as when it has a country code.
import ../../share/phone { digits, is_found_by }

// A table reads all its rows again whenever any changes. So this has the search only while some row
// needs it, and the rows that are made from it don't change at every key press.
pub type NumberSearch { needed: Text? }

pub fn NumberSearch.new<T>(search: Str, records: [T], phone_of: fn(T) -> Str) -> NumberSearch {
  is_needed = records.any(it => fits_only_as_number(phone_of(it), search))
  NumberSearch { needed: if is_needed { search } else { none } }
}

pub fn NumberSearch.extra_text_for(self, number: Str) -> Text {
  if @needed is some(search) and fits_only_as_number(number, search) { return search }
  digits(number)
}

fn fits_only_as_number(number: Str, search: Str) -> Bool {
  is_found_by(number, search)
    and not search.words()
      .list()
      .all(word => number.contains(word) or digits(number).contains(word))
}
