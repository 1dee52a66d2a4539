import ../../share/phone { Number, NumberStyle, Rounded }

type PastedLine = blank | number(Number, NumberStyle) | rounded(Rounded) | too_short | too_long

test "each pasted line is kept as it's written, or reported by its number, unless it's blank" (
  lines: List<PastedLine>,
) {
  ending = each("\n", " \r\n")
  var text = "", phones = List<Text>(), reported = List<Text>()
  for index, line in lines {
    written: Text = match line {
      :blank => ""
      :number(number, style) => number.written(style)
      :rounded(rounded) => rounded.written()
      :too_short => "1234"
      :too_long => "1".repeat(41)
    }

    text += "{written}{ending}"
    if line is :number(_, _) {
      phones.push(written)
    } else if line is not :blank {
      reported.push("{index + 1}")
    }
  }

  reading = read_numbers(text)
  expect reading.phones.map(it => Text(it)) == phones
  expect reading.problems.map(it => Text(it.words().list()[1])) == reported
}

table Divider | text: Str {
  tab         | "\t"
  comma       | ", "
  semicolon   | ";"
  slash       | " / "
}

table Neighbor | text: Str {
  name         | "Jane"
  row_id       | "7"
  date         | "2027-01-08"
  other_number | "555 0199"
}

// What a spreadsheet or a hand does to a number on its way to the list.
type Copying =
  | alone
  | before(Divider, Neighbor)
  | after(Divider, Neighbor)
  | after_a_date
  | as_a_float
  | in_thousands

fn copied(number: Number, style: NumberStyle, copying: Copying) -> Text {
  (written, figures) = (number.written(style), digits(number.local))
  match copying {
    :alone => written
    :before(divider, neighbor) => "{written}{divider.text}{neighbor.text}"
    :after(divider, neighbor) => "{neighbor.text}{divider.text}{written}"
    :after_a_date => "2027-01-08 Jane 415 {number.local}"
    :as_a_float => "415{figures}.0"
    :in_thousands => ("415{figures}".to_int() else panic("it's all digits")).with_commas()
  }
}

test "a pasted line holds back each number in it, or else the lead is told what it would match" (
  number: Number,
  style: NumberStyle,
  copying: Copying,
) {
  line = copied(number, style, copying)
  reading = read_numbers("\n{line}")
  [listed] = reading.phones else panic("each of these is an acceptable phone")
  matched = local_digits(listed)
  if matched != digits(number.local) or line.contains(Neighbor.other_number.text) {
    expect reading.doubts == ["Line 2 would match the digits {matched}."]
  }
}

test "a line is doubtful for over 15 digits, a divider between digits, or .0 at its end" {
  for line in [
    "1234567890123456",
    "415/555 0100",
    "555 0100,,12#",
    "7; Jane 555 0100",
    "5550100.0\u{a0}",
  ] {
    expect read_numbers(line).doubts.size == 1
  }

  for line in [
    "123456789012345",
    "Ng, Bo\t555 0100; n/a",
    "555 0100\t",
    "555.0100",
    "5550100.00",
    "1,2",
  ] {
    expect read_numbers(line).doubts.is_empty()
  }
}

test "a number that's copied from our own download loses the mark that guards it" {
  expect read_numbers("'07700900123").phones == ["07700900123"]
}
