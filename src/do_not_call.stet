// The numbers that nobody is to ring, in any campaign. Only leads can see the list.
import calls
import fields
import server/backend { Staff, Tx, User }
import server/private_rows { Private }
import ./access
import ./account
import ./do_not_call_spec
import ./prospects
import ./records { Entry, Lift, Phone, Reason }
import ./state { ProspectKey, State }

const max_in_force = 20_000

// `prospect` and `campaign` are names, and are blank unless it came from a call. The fields after
// them are blank until it's lifted.
pub data ShownEntry {
  key id: Text,
  phone: Text,
  listed_by: Text,
  listed_at: Moment,
  prospect: Text = "",
  campaign: Text = "",
  lifted_by: Text = "",
  lifted_at: Moment? = none,
  reason: Text = "",
}

pub ShownEntry is fields.Fields

// The newest comes first.
export query list(staff: Staff, db: State) -> List<ShownEntry> {
  db.do_not_call.all().reversed().to_list().map(((id, entry)) => describe(db, staff, id, entry))
}

fn describe(db: State, staff: Staff, id: Str, entry: Entry) -> ShownEntry {
  var shown = ShownEntry {
    id,
    phone: access.unseal_entry(staff, id, entry.phone) else panic("an entry owns its number"),
    listed_by: account.name_of(db, entry.listed_by),
    listed_at: entry.listed_at,
  }

  // A dealt prospect is never removed, and nor is their campaign.
  if entry.prospect is some(key) {
    shown.prospect = access.contact(db, User.of_staff(staff), key).name
    shown.campaign = access.campaign_to_lead(db, staff, key.0).name
  }

  if entry.lift is some(lifted) {
    shown.lifted_by = account.name_of(db, lifted.lifted_by)
    shown.lifted_at = lifted.lifted_at
    shown.reason =
      access.unseal_entry(staff, id, lifted.reason) else panic("an entry owns its reason")
  }

  shown
}

// Returns how many were added. The rest were already listed, or repeated.
export mutation paste(_: Staff, edit db: State, edit tx: Tx, phones: List<Phone>) -> Int {
  claim changes_only_the_list(old db, db)
  claim if succeeds {
    every phone in phones { do_not_call_spec.is_listed(db, phone) }
  }

  in_force = db.do_not_call.all_by(it => it.in_force).count()
  var added = 0
  for at, phone in phones {
    invariant every done in phones[..at] { do_not_call_spec.is_listed(db, done) }

    prospects.check_not_rounded(phone)
    if not add(edit db, edit tx, phone) { continue }
    added += 1
    if in_force + added > max_in_force {
      fail calls.invalid(
        "A paste can't take the list past {max_in_force.with_commas()} numbers, so none were added."
      )
    }
  }

  added
}

// Returns false, and adds no entry, if the number is already listed.
pub fn add(edit db: State, edit tx: Tx, phone: Phone, prospect: ProspectKey? = none) -> Bool {
  claim do_not_call_spec.is_listed(db, phone)
  claim result != do_not_call_spec.is_listed(old db, phone)
  claim every other: Phone {
    if do_not_call_spec.is_listed(old db, other) { do_not_call_spec.is_listed(db, other) }
  }

  if db.is_listed(phone) { return false }

  id = tx.new_id()
  entry = Entry { phone: Private(id, phone), listed_by: tx.user_id, listed_at: tx.now, prospect }
  db.do_not_call.insert(id, entry)
  proof do_not_call_spec.an_entry_lists_its_number(old db, db, id, phone)
  true
}

// This goes by the entry and not its number, so an old screen can't lift a later request.
export mutation lift(_: Staff, edit db: State, edit tx: Tx, id: Text, reason: Reason) {
  claim changes_only_the_list(old db, db)
  claim db.do_not_call.differs_only_at((old db).do_not_call, id)
  claim succeeds == ((old db).do_not_call.row(id) is some(was) and was.lift is none)
  claim if succeeds { db.do_not_call.row(id)?.lift is not none }

  var entry = db.do_not_call.get(id) else fail calls.not_found("That entry isn't on the list.")
  if entry.lift is not none { fail calls.invalid("That entry has already been lifted.") }

  entry.lift = Lift { reason: Private(id, reason), lifted_by: tx.user_id, lifted_at: tx.now }
  db.do_not_call.put(id, entry)
}

// The results are worked out from the other tables, so they can't change either.
spec fn changes_only_the_list(before: State, after: State) -> Bool {
  identical(after, State { ..before, do_not_call: after.do_not_call })
}
