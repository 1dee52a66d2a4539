// Reads a paste for the do-not-call list, which has one number to a line.
import unicode
import ../../share/phone { digits, local_digits }
import ../../src/records { Phone }
import ./cells { BadRow, cleaned, first_number }

// Every line that isn't blank gives either a phone or a problem. Some phones have a doubt too.
pub data NumberReading {
  phones: List<Phone> = [],
  problems: List<Text> = [],
  doubts: List<Text> = [],
}

// A line isn't split into cells, since a number may have a comma before its extension.
pub fn read_numbers(text: Str) -> NumberReading {
  var reading = NumberReading {}
  for index, line in text.lines() {
    if line.is_blank() { continue }
    phone = first_number([cleaned(line)]) catch BadRow(bad) {
      reading.problems.push("Line {index + 1} {bad.reason}.")
      continue
    }

    if is_doubtful(phone) {
      reading.doubts.push("Line {index + 1} would match the digits {local_digits(phone)}.")
    }

    reading.phones.push(phone)
  }

  reading
}

// Whether it may have more in it than one number. README.md has this rule, and its limit.
fn is_doubtful(phone: Str) -> Bool {
  pieces = unicode.split_where(phone, it => it is '\t' | ',' | ';' | '/')
  digits(phone).size > 15
    or pieces.count(it => not digits(it).is_empty()) > 1
    or phone.ends_with(".0")
}
