import ../../share/phone { Number, NumberStyle }

test "a search finds just the number that was typed, however each is written" (
  listed: Number,
  listed_style: NumberStyle,
  typed: Number,
  typed_style: NumberStyle,
) {
  contact = Contact { name: "Pat", phone: listed.written(listed_style) }
  expect matches(contact, typed.written(typed_style)) == (typed == listed)
}
