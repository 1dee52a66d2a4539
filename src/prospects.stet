// A campaign's list of prospects. Only leads can change it, or see the whole of it.
import calls
import fields
import unicode
import server/backend { Now, Staff, Tx, User }
import server/private_rows { Private }
import ../share/phone { is_rounded, local_digits }
import ./access
import ./account
import ./deal { Version }
import ./do_not_call_spec
import ./prospects_spec
import ./records { Contact, Listing, Outcome }
import ./state { ProspectKey, State }

// The lead's page is sent the whole list, to sort and search.
const max_prospects = 5_000

// Someone who isn't taken is held back while their number is on the do-not-call list.
pub type Progress = untaken | held_back | running | ended

// The fields after `progress` are blank until the prospect is taken.
pub data Prospect {
  key id: Text,
  contact: Contact,
  progress: Progress = :untaken,
  caller: Text = "",
  version: Version? = none,
  outcome: Outcome? = none,
  ends_at: Moment? = none,
  is_do_not_call: Bool = false,
}

pub Prospect is fields.Fields

pub fn describe(db: State, user: User, now: Moment, key: ProspectKey) -> Prospect {
  // privacy.stet relies on these two, by which a refusal doesn't depend on anyone's details.
  claim succeeds
    == (db.prospects.row(key)?.owner == key.1
      and (user.role >= 1 or db.deals.row(key)?.caller_id == user.id))
  claim if fails refusal { identical(refusal, access.not_yours()) }

  claim if succeeds {
    result.version == db.deals.row(key)?.version and result.outcome == db.deals.row(key)?.outcome
  }

  // The table and its download call someone counted just when the comparison counts them.
  claim if succeeds {
    (result.progress is :ended) == (db.deals.row(key) is some(it) and it.ends_at <= now)
  }

  // Someone whose number is listed is held back, or marked if they've already been dealt.
  claim if succeeds {
    (result.progress is :held_back)
        == (do_not_call_spec.is_do_not_call(db, key) and db.deals.row(key) is none)
      and result.is_do_not_call
        == (do_not_call_spec.is_do_not_call(db, key) and db.deals.row(key) is not none)
  }

  contact = access.contact(db, user, key)
  is_do_not_call = db.is_listed(contact.phone)
  dealt = db.deals.get(key) else return Prospect {
    id: key.1,
    contact,
    progress: if is_do_not_call { :held_back } else { :untaken },
  }

  Prospect {
    id: key.1,
    contact,
    progress: if dealt.has_ended(now) { :ended } else { :running },
    caller: account.name_of(db, dealt.caller_id),
    version: dealt.version,
    outcome: dealt.outcome,
    ends_at: dealt.ends_at,
    is_do_not_call,
  }
}

// Everyone in a campaign who is neither dealt nor held back.
pub fn left_to_take(db: State, campaign_id: Str) -> List<ProspectKey> {
  claim result == prospects_spec.left_in(db, campaign_id)

  left = db.prospects.keys_in(:under(campaign_id)).filter(key => can_be_taken(db, key))

  // These two lists have the same keys, and both are in order.
  proof prospects_spec.left_in_has_each_in_order(db, campaign_id)
  spec saved = prospects_spec.left_in(db, campaign_id)
  prove left.strictly_sorted((a, b) => a < b)
  prove every key in left { key.0 == campaign_id and prospects_spec.is_left(db, key) }
  prove every key in left { saved.has(key) }
  prove every key in saved { left.has(key) }
  proof same_members_sorted(left, saved, (a, b) => a < b)

  left
}

pub fn is_anyone_left(db: State, campaign_id: Str) -> Bool {
  claim result == any key: ProspectKey { key.0 == campaign_id and prospects_spec.is_left(db, key) }

  db.prospects.keys_in(:under(campaign_id)).any(key => can_be_taken(db, key))
}

pub fn can_be_taken(db: State, key: ProspectKey) -> Bool {
  claim if db.prospects.has(key) { result == prospects_spec.is_left(db, key) }

  not db.deals.has(key) and not access.is_do_not_call(db, key)
}

export query list(staff: Staff, db: State, now: Now, id: Text) -> List<Prospect> {
  _ = access.campaign_to_lead(db, staff, id)
  lead = User.of_staff(staff)
  db.prospects.all().under(id).keys().map(key => describe(db, lead, now, key))
}

// How many were added, and how many of those are held back.
pub data Added { count: Int, held_back: Int }

// Anyone who's already in the campaign is skipped, so that one person can't be dealt both pitches.
export mutation add(
  staff: Staff,
  edit db: State,
  edit tx: Tx,
  id: Text,
  contacts: List<Contact>,
) -> Added {
  listed = list(staff, db, tx.now, id)
  var known = Set.of(listed.map(it => identity(it.contact))), added = 0, held_back = 0
  for contact in contacts {
    check_not_rounded(contact.phone)
    if known.has(identity(contact)) { continue }
    if listed.size + added >= max_prospects {
      fail calls.invalid(
        "A campaign can have up to {max_prospects.with_commas()} prospects, so none were added."
      )
    }

    known.add(identity(contact))
    prospect_id = tx.new_id()
    db.prospects.insert((id, prospect_id), Private(prospect_id, Listing { contact }))
    added += 1
    if db.is_listed(contact.phone) { held_back += 1 }
  }

  Added { count: added, held_back }
}

pub fn check_not_rounded(number: Str) {
  if is_rounded(number) {
    fail calls.invalid("A spreadsheet has rounded {number}. Enter the full number.", field: "phone")
  }
}

// Colleagues may share a switchboard, so the name counts too.
fn identity(contact: Contact) -> (Text, Text) {
  letters = unicode.split_where(contact.name, is_ignored_in_name).join("")

  // Turkish pairs I with ı and İ with i, so all four are one letter. The key has İ as i and a dot.
  name = unicode.nfd(unicode.name_key(letters)).replace("ı", "i").replace("i\u{307}", "i")
  (name, local_digits(contact.phone))
}

fn is_ignored_in_name(char: Char) -> Bool {
  char.is_space() or unicode.is_punctuation_or_symbol(char) or unicode.is_default_ignorable(char)
}

export mutation remove(staff: Staff, edit db: State, id: Text, prospect_ids: List<Text>) {
  for prospect_id in prospect_ids {
    key: ProspectKey = (id, prospect_id)
    if db.deals.has(key) {
      name = access.contact(db, User.of_staff(staff), key).name
      fail calls.invalid(
        "{name} has been taken by a caller and has to stay, so nobody was removed."
      )
    }

    db.prospects.remove(key)
  }
}
