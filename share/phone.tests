// Ways to write a number, for the tests of whatever compares two.

pub table Number | local: Str {
  office         | "555 0101"
  next_door      | "555 0102"
  across_town    | "655 0101"
}

pub type NumberStyle =
  | local
  | national
  | international
  | labeled
  | short_extension
  | long_extension
  | dialed_extension

pub fn Number.written(self, style: NumberStyle) -> Text {
  local = @local
  match style {
    :local => local
    :national => "(415) {local.replace(" ", "-")}"
    :international => "+1415{local.replace(" ", "")}"
    :labeled => "Tel. {local}"
    :short_extension => "415 {local} x12"
    :long_extension => "{local} (Ext. 3456)"
    :dialed_extension => "415 {local},,12#"
  }
}
