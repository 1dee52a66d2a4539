// For claims: what it means for a number to be listed. It goes by the rows themselves, with no
// index that could be wrong. Nothing here runs.
import server/private_rows { Private }
import ../share/phone { local_digits }
import ./records { Entry, Phone }
import ./state { ProspectKey, State }

spec fn inside<T>(sealed: Private<T>) -> T? { sealed.read(private_rows.read_as(sealed.owner)) }

spec fn blocks(entry: Entry, phone: Str) -> Bool {
  entry.lift is none
    and inside(entry.phone) is some(listed)
    and local_digits(listed) == local_digits(phone)
}

pub spec fn is_listed(db: State, phone: Str) -> Bool {
  db.do_not_call.contents().filter((_, entry) => blocks(entry, phone)).size() > 0
}

pub spec fn is_do_not_call(db: State, key: ProspectKey) -> Bool {
  db.prospects.row(key) is some(sealed)
    and inside(sealed) is some(listing)
    and is_listed(db, listing.contact.phone)
}

pub proof fn an_entry_lists_its_number(before: State, after: State, id: Text, phone: Str) {
  require after.do_not_call.differs_only_at(before.do_not_call, id)
  require before.do_not_call.row(id) is none
  require after.do_not_call.row(id) is some(entry) and blocks(entry, phone)

  claim is_listed(after, phone)
  claim every other: Phone {
    if is_listed(before, other) { is_listed(after, other) }
  }
}
