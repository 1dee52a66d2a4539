// Ways to write a number, for the tests of whatever compares two.

pub table Number | local: Str {
  office         | "555 0101"
  next_door      | "555 0102"
  across_town    | "655 0101"
}

pub type NumberStyle =
  | local
  | national
  | international
  | labeled
  | short_extension
  | long_extension
  | dialed_extension

pub fn Number.written(self, style: NumberStyle) -> Text {
  local = @local
  match style {
    :local => local
    :national => "(415) {local.replace(" ", "-")}"
    :international => "+1415{local.replace(" ", "")}"
    :labeled => "Tel. {local}"
    :short_extension => "415 {local} x12"
    :long_extension => "{local} (Ext. 3456)"
    :dialed_extension => "415 {local},,12#"
  }
}

test "no real way to write a number is taken for a rounded one" (
  number: Number,
  style: NumberStyle,
) {
  expect not is_rounded(number.written(style))
}

// ## Numbers that a spreadsheet has rounded

pub table Point | text: Str {
  stop          | "."
  comma         | ","
}

pub data Rounded { whole: u32, fraction: (Point, u32)?, is_capital: Bool, exponent: u8 }

pub fn Rounded.written(self) -> Text {
  fraction: Text = if @fraction is some((point, figures)) { "{point.text}{figures}" } else { "" }
  "{@whole}{fraction}{if @is_capital { "E" } else { "e" }}+{@exponent}"
}

test "a number is rounded only if its whole text has that form, spaces around it aside" (
  rounded: Rounded,
) {
  text = rounded.written()
  expect is_rounded(text) and is_rounded(" {text}\u{a0}")
  expect not is_rounded("+{text}") and not is_rounded("{text} x12")
  expect not is_rounded(text.replace("+", each("", "-", " +", "+ ")))
}

expect not is_rounded(each("", "E+11", ".47701E+11", "44770.E+11", "4.47.701E+11", "4.47701E+"))
