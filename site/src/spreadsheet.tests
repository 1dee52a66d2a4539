const zoe = Contact { name: "Hart, Zoë", phone: "555 0101", company: "Acme", note: "Mornings" }
const raj = Contact { name: "Raj Rao", phone: "555 0102" }

test "pasted cells are a name, a phone, a company and a note, and the last two are optional" {
  pasted = " Hart, Zoë \t555 0101\tAcme\tMornings\r\n\t\t\t\r\nRaj Rao\t555 0102\r\n"
  expect read_contacts(pasted) == Reading { contacts: [zoe, raj] }
}

test "a heading can put the columns in any order, among others" {
  file = "Notes,Id,Phone Number,Company Name,Name\nMornings,77777,555 0101,Acme,\"Hart, Zoë\"\n"
  expect read_contacts(file) == Reading { contacts: [zoe] }
  expect read_contacts("phone;name;city\n555 0102;Raj Rao;Leeds") == Reading { contacts: [raj] }
}

test "a row that can't be used is reported by its line, and the rest are kept" {
  reading = read_contacts("Ann,n/a\n\nRaj Rao,555 0102\n,555 0103\nBo,555 0104,,{"x".repeat(501)}")
  expect reading.contacts == [raj]
  expect reading.problems == [
    "Line 1 needs a phone number.",
    "Line 4 needs a name of up to 100 characters.",
    "Line 5 has a note of over 500 characters.",
  ]
}

test "a quotation mark that's never closed doesn't swallow the rows after it unnoticed" {
  expect read_contacts("Raj Rao,555 0102\n\"Ann,555 0103\nBo,555 0104")
    == Reading { problems: ["Line 2 can't be read. Check its quotation marks."] }
}

test "a row that a comma has split is reported, and quotation marks mend it" {
  split = read_contacts("Dana, 555 0134, Harbor, Inc., Never ring her at home")
  expect split.contacts.is_empty()
  expect split.problems == [
    "Line 1 has more than 4 cells. Put quotation marks around any that has a comma, or give each column a heading.",
  ]

  expect read_contacts("Dana, 555 0134, \"Harbor, Inc.\", Never ring her at home").contacts == [
    Contact {
      name: "Dana",
      phone: "555 0134",
      company: "Harbor, Inc.",
      note: "Never ring her at home",
    },
  ]
}

test "a list that was downloaded can be added to another campaign" {
  expect read_contacts("Name,Phone,Status\r\nRaj Rao,'+1 555 0102,Not taken\r\n").contacts
    == [Contact { name: "Raj Rao", phone: "+1 555 0102" }]
}

test "any text can be read without a panic" (text: Text) { _ = read_contacts(text) }
