// One prospect who has been taken: what to say to them, and what came of each call.
import calls { Seen }
import unicode
import server/backend { Now, Tx, User }
import server/private_rows { Private }
import ./access
import ./account
import ./deal { Version }
import ./do_not_call
import ./do_not_call_spec
import ./hand_overs { ShownHandOver }
import ./records { Call, Contact, Note, Outcome, Pitch }
import ./state { ProspectKey, State }

// `script` is that of the dealt version only, with its blanks filled in. `history` and `hand_overs`
// each have the latest first, and their ids sort in the order that they were made.
pub data CallSheet {
  id: Text,
  contact: Contact,
  caller: Text,
  taken_by: Text,
  version: Version,
  title: Text,
  script: Text,
  dealt_at: Moment,
  ends_at: Moment,
  has_ended: Bool,
  outcome: Outcome?,
  is_do_not_call: Bool,
  history: List<LoggedCall>,
  hand_overs: List<ShownHandOver>,
}

pub data LoggedCall {
  key id: Text,
  outcome: Outcome,
  note: Text,
  logged_by: Text,
  logged_at: Moment,
  is_late: Bool,
  asked_not_to_call: Bool,
}

export query sheet(user: User, db: State, now: Now, id: Text, prospect_id: Text) -> CallSheet {
  spec saved = db.deals.row((id, prospect_id))

  // There's no sheet until they're dealt, and then only for their caller or a lead.
  claim if succeeds {
    saved is some(it) and (user.role >= 1 or it.caller_id == user.id)
  }

  claim if succeeds and saved is some(it) {
    (result.version, result.outcome, result.ends_at) == (it.version, it.outcome, it.ends_at)
      and result.caller == (db.names.row(it.caller_id) else "")
      and result.has_ended == (it.ends_at <= now)
      and result.is_do_not_call == do_not_call_spec.is_do_not_call(db, (id, prospect_id))
      and db.campaigns.row(id) is some(campaign)
      and match it.version {
        :a => result.has_pitch(campaign.terms.a)
        :b => result.has_pitch(campaign.terms.b)
      }
  }

  key = (id, prospect_id)
  (dealt, contact) = (access.deal_for(db, user, key), access.contact(db, user, key))
  terms = access.campaign(db, user, id).terms
  pitch = if dealt.version is :a { terms.a } else { terms.b }
  caller = account.name_of(db, dealt.caller_id)
  handed = hand_overs.history(db, key)
  CallSheet {
    id: prospect_id,
    contact,
    caller,
    taken_by: handed.last()?.from else caller,
    version: dealt.version,
    title: pitch.title,
    script: fill_in(pitch.script, contact, caller),
    dealt_at: dealt.dealt_at,
    ends_at: dealt.ends_at,
    has_ended: dealt.has_ended(now),
    outcome: dealt.outcome,
    is_do_not_call: access.is_do_not_call(db, key),
    history: history(db, user, key),
    hand_overs: handed,
  }
}

spec fn CallSheet.has_pitch(self, pitch: Pitch) -> Bool {
  @title == pitch.title and @script == fill_in(pitch.script, @contact, @caller)
}

// This makes one pass, since a detail may itself look like a blank.
fn fill_in(script: Str, contact: Contact, caller: Str) -> Text {
  parts = script.split('[').list()
  var filled = Text(parts[0])
  for part in parts[1..] {
    (blank, rest) = part.cut(']')
    if rest is some(words) and detail_for(blank, contact, caller) is some(detail) {
      filled += "{detail}{words}"
    } else {
      filled += "[{part}"
    }
  }

  filled
}

fn detail_for(blank: Str, contact: Contact, caller: Str) -> Text? {
  match blank.lower_ascii() {
    "first name" => first_name(contact.name)
    "name" => Text(contact.name)
    "company" => Text(if contact.company.is_blank() { "your company" } else { contact.company })
    "caller" => Text(caller)
    else => none
  }
}

// NOTES.md has this rule, and README.md has the names that it gets wrong.
fn first_name(name: Str) -> Text {
  words = unicode.words(name)
  is_surname_first = words.size > 1 and words[0].ends_with(",")
  left = words[if is_surname_first { 1 } else { 0 }..]
  var chosen: Text = match left {
    [first, ..] if not is_title(first) => first
    [_, given, _, ..] => given
    else => left.join(" ")  // One word after a title is likely a surname, as in "Dr. Rao".
  }

  while chosen.ends_with(",") { chosen.truncate(chosen.size - 1) }

  chosen
}

fn is_title(word: Str) -> Bool {
  (word.strip_suffix(".") else word).lower_ascii() is "dr" | "mr" | "mrs" | "ms" | "miss" | "prof"
}

fn history(db: State, user: User, key: ProspectKey) -> List<LoggedCall> {
  dealt = access.deal_for(db, user, key)
  db.calls.all().under(key).reversed().to_list().map(((call_key, call)) => LoggedCall {
    id: call_key.2,
    outcome: call.outcome,
    note: access.unseal(db, user, key, call.note)
      else panic("whoever may see a deal may see its notes"),
    logged_by: account.name_of(db, call.logged_by),
    logged_at: call.logged_at,
    is_late: dealt.has_ended(call.logged_at),
    asked_not_to_call: call.asked_not_to_call,
  })
}

// Adds a call to the history, and returns whether it came in time to be the prospect's result.
// `calls_seen` is how many the page was showing, so that nobody replaces a result unread.
export mutation log(
  user: User,
  edit db: State,
  edit tx: Tx,
  id: Text,
  prospect_id: Text,
  calls_seen: Seen<Int>,
  outcome: Outcome,
  note: Note,
  asked_not_to_call: Bool = false,
) -> Bool {
  spec was = (old db).deals.row((id, prospect_id))

  // The prospect's caller or a lead can always log a call, from a page that's up to date.
  claim succeeds
    == (was is some(it)
      and (user.role >= 1 or it.caller_id == user.id)
      and calls_seen.value == (old db).calls.count_in(:under((id, prospect_id))))

  // It's the outcome that they gave which is saved, and they're told truly whether it counts.
  claim if succeeds and was is some(it) {
    result == (tx.now < it.ends_at)
      and db.deals.row((id, prospect_id))?.outcome
        == (if result { some(outcome) } else { it.outcome })
      and any call_id: Text {
        (old db).calls.row((id, prospect_id, call_id)) is none
          and db.calls.row((id, prospect_id, call_id))?.outcome == outcome
          and db.calls.row((id, prospect_id, call_id))?.asked_not_to_call == asked_not_to_call
      }
  }

  // A request leaves their number listed, even if it's late, and no other call touches the list.
  claim if succeeds and asked_not_to_call { do_not_call_spec.is_do_not_call(db, (id, prospect_id)) }
  claim asked_not_to_call or identical(db.do_not_call, (old db).do_not_call)

  // Nobody else's result changes.
  claim every other: ProspectKey {
    other == (id, prospect_id) or db.deals.row(other) == (old db).deals.row(other)
  }

  key = (id, prospect_id)
  var dealt = access.deal_for(db, user, key)
  calls_seen.check_unchanged(db.calls.count_under(key))

  call = Call {
    outcome,
    note: Private(prospect_id, note),
    logged_by: tx.user_id,
    logged_at: tx.now,
    asked_not_to_call,
  }

  db.calls.insert((id, prospect_id, tx.new_id()), call)
  if asked_not_to_call {
    contact = access.contact(db, user, key) catch _ {
      panic("whoever may see a deal may see its prospect")
    }

    _ = do_not_call.add(edit db, edit tx, contact.phone, prospect: key)
  }

  if dealt.has_ended(tx.now) { return false }

  dealt.outcome = outcome
  db.deals.put(key, dealt)
  true
}
