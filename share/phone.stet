// Phone numbers are kept as they were typed, so this is all that's known about their form.
import text_search
import unicode

// Fewer than this are too few to be a number.
pub const least_digits = 5

pub fn digits(phone: Str) -> Text {
  var found = ""
  for char in phone.chars {
    if char.is_digit() { found.push_char(char) }
  }

  found
}

expect digits("+1 (415) 555-0100") == "14155550100"

// The digits by which two numbers are compared. A number may be written with or without its country
// and area codes, and whatever follows it, such as an extension.
pub fn local_digits(phone: Str) -> Text {
  // The proofs about the do-not-call list's index rely on this.
  claim never panics

  var found = ""
  for at, byte in phone.bytes {
    invariant found.size <= at

    if found.size >= least_digits and byte is 'a'..='z' | 'A'..='Z' | ',' | ';' | '#' { break }
    if byte.is_digit() { found.push(byte) }
  }

  Text(found[max(0, found.size - 7)..])
}

expect local_digits("Line 2, tel. +1 (415) 555-0100 x12") == "5550100"

// Someone who rings back may be known only by their number, which may be written in any way.
pub fn is_found_by(phone: Str, search: Str) -> Bool {
  number = local_digits(search)
  text_search.contains(
    digits(phone),
    if number.size >= least_digits { number } else { search.trim() },
  )
}

// A spreadsheet writes 447700900123 as 4.47701E+11, and the last digits are gone for good.
pub fn is_rounded(phone: Str) -> Bool {
  plain = unicode.trim(phone).replace("E", "e").replace(",", ".")
  (significand, some(exponent)) = plain.cut_text("e+") else return false
  (whole, fraction) = significand.cut('.')
  is_digits(whole) and is_digits(fraction else "0") and is_digits(exponent)
}

fn is_digits(text: Str) -> Bool { not text.is_empty() and text.bytes.all(it => it.is_digit()) }
