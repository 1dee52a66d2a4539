// Lets a lead's tables find a phone number however it's written.
import ../../share/phone { digits, is_found_by }

// A table's search only matches text, so this gives a row more to match. That's the number's
// digits, or the search itself if that fits the number in some other way, as with a country code.
pub fn found_by(number: Str, number_search: Text?) -> Text {
  if number_search is some(search) and fits_only_as_number(number, search) { return search }
  digits(number)
}

pub fn fits_only_as_number(number: Str, search: Str) -> Bool {
  is_found_by(number, search)
    and not search.words()
      .list()
      .all(word => number.contains(word) or digits(number).contains(word))
}
