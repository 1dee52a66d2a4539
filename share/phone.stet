// Phone numbers are kept as they were typed, so this is all that's known about their form.

pub fn digits(phone: Str) -> Text {
  var found = ""
  for char in phone.chars {
    if char.is_digit() { found.push_char(char) }
  }

  found
}

expect digits("+1 (415) 555-0100") == "14155550100"
