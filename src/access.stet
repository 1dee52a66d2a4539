// Who may see what. An export that's only for leads takes `Staff`, and the rest get their rows from
// these functions, and don't test the user themselves.
import calls
import server/backend { Staff, User }
import server/private_rows { Private }
import ./deal { Deal }
import ./do_not_call_spec
import ./records { Campaign, Contact }
import ./roles
import ./state { ProspectKey, State }

pub fn is_lead(user: User) -> Bool { roles.is_lead(user.role) }

// A caller keeps seeing a paused campaign if they have prospects in it to follow up.
pub fn may_see_campaign(db: State, user: User, id: Str) -> Bool {
  is_lead(user)
    or db.campaigns.get(id)?.is_open == true
    or db.deals.count_by(it => it.caller, (id, user.id)) > 0
}

pub fn campaign(db: State, user: User, id: Str) -> Campaign {
  if may_see_campaign(db, user, id) and db.campaigns.get(id) is some(found) { return found }
  fail calls.not_found("That campaign has been paused or deleted.")
}

// A lead edits the list, so could arrange whom they drew.
pub fn campaign_to_call(db: State, user: User, id: Str) -> Campaign {
  if is_lead(user) {
    fail calls.forbidden("Leads can see the whole list, so only callers take from it.")
  }

  campaign(db, user, id)
}

pub fn campaign_to_lead(db: State, _: Staff, id: Str) -> Campaign {
  db.campaigns.get(id) else fail calls.not_found("That campaign has been deleted.")
}

// A lead gets all of a campaign's deals, and a caller gets their own.
pub fn deals(db: State, user: User, campaign_id: Str) -> List<(ProspectKey, Deal)> {
  claim every row in result { user.role >= 1 or db.deals.row(row.0)?.caller_id == user.id }

  if is_lead(user) { return db.deals.all().under(campaign_id).to_list() }
  db.deals.all_with_key(it => it.caller, (campaign_id, user.id)).to_list()
}

// A caller gets the same refusal for a prospect who isn't theirs as for one who doesn't exist.
pub fn not_yours() -> calls.CallError { calls.not_found("That prospect isn't on your list.") }

pub fn deal_for(db: State, user: User, key: ProspectKey) -> Deal {
  dealt = db.deals.get(key) else fail not_yours()
  if not is_lead(user) and dealt.caller_id != user.id { fail not_yours() }
  dealt
}

// Looks inside something private that belongs to the prospect with this key.
pub fn unseal<T>(db: State, user: User, key: ProspectKey, sealed: Private<T>) -> read T? {
  from sealed

  // Only a lead can, or the caller who has that prospect now.
  claim if result is not none {
    sealed.owner == key.1 and (user.role >= 1 or db.deals.row(key)?.caller_id == user.id)
  }

  if not is_lead(user) and db.deals.get(key)?.caller_id != user.id { return none }
  sealed.read(private_rows.read_as(key.1))
}

// Looks inside something private that belongs to an entry on the do-not-call list.
pub fn unseal_entry<T>(_: Staff, entry_id: Str, sealed: Private<T>) -> read T? {
  from sealed

  claim (result is not none) == (sealed.owner == entry_id)

  sealed.read(private_rows.read_as(entry_id))
}

pub fn contact(db: State, user: User, key: ProspectKey) -> Contact {
  if db.prospects.get(key) is some(sealed) and unseal(db, user, key, sealed) is some(found) {
    return found.contact
  }

  fail not_yours()
}

// Whether a prospect's number is on the do-not-call list. A caller's draw depends on that for
// prospects who aren't theirs, so this looks inside any row, and gives away nothing else.
pub fn is_do_not_call(db: State, key: ProspectKey) -> Bool {
  claim result == do_not_call_spec.is_do_not_call(db, key)

  db.prospects.get(key) is some(sealed)
    and sealed.read(private_rows.read_as(sealed.owner)) is some(listing)
    and db.is_listed(listing.contact.phone)
}
