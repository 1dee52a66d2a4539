// Campaigns, each of which compares two pitches on one list of prospects.
import calls { Edit, Seen }
import server/backend { Now, Staff, Tx, User }
import ./access
import ./prospects
import ./prospects_spec
import ./records { Campaign, CampaignName, Terms }
import ./state { State }

// A campaign is finished if it's paused and nobody's time is still running.
pub type Stage = open | draft | paused | finished

// `untaken` is how many are left to take, so it leaves out the `held_back`. A caller is sent 0 for
// those, and their `running`, `ended` and so the stage go by only their own prospects.
pub data Summary {
  key id: Text,
  name: Text,
  stage: Stage,
  waiting_days: Int,
  untaken: Int,
  held_back: Int,
  running: Int,
  ended: Int,
}

// The part of a campaign that a lead writes.
pub data Setup { name: CampaignName, terms: Terms }

fn Setup.new(campaign: Campaign) -> Setup { Setup { name: campaign.name, terms: campaign.terms } }

table stage_of(is_open: Bool, running: Int, ended: Int) -> Stage {
  true  | _ | _ => :open
  false | 0 | 0 => :draft
  false | 0 | _ => :finished
  false | _ | _ => :paused
}

fn summarize(db: State, user: User, now: Moment, id: Str) -> Summary {
  claim if succeeds { result.untaken == prospects_spec.left_in(db, id).size }

  campaign = access.campaign(db, user, id)
  deals = access.deals(db, user, id)
  ended = deals.count(((_, dealt)) => dealt.has_ended(now))
  running = deals.size - ended
  untaken = prospects.left_to_take(db, id).size
  undealt = db.prospects.count_under(id) - db.deals.count_under(id)
  Summary {
    id,
    name: campaign.name,
    stage: stage_of(campaign.is_open, running, ended),
    waiting_days: campaign.terms.waiting_days,
    untaken,
    held_back: if access.is_lead(user) { undealt - untaken } else { 0 },
    running,
    ended,
  }
}

// Open campaigns come first, and within a stage the newest does.
export query list(user: User, db: State, now: Now) -> List<Summary> {
  ids = db.campaigns.all().reversed().keys().filter(id => access.may_see_campaign(db, user, id))
  ids.map(id => summarize(db, user, now, id)).sorted_by(it => Int(it.stage))
}

export query summary(user: User, db: State, now: Now, id: Text) -> Summary {
  summarize(db, user, now, id)
}

export query setup(staff: Staff, db: State, id: Text) -> Setup {
  Setup(access.campaign_to_lead(db, staff, id))
}

export mutation create(_: Staff, edit db: State, edit tx: Tx, written: Setup) -> Text {
  id = tx.new_id()
  db.campaigns.insert(id, Campaign { name: written.name, terms: written.terms })
  id
}

export mutation update(staff: Staff, edit db: State, id: Text, change: Edit<Setup>) -> Setup {
  saved = access.campaign_to_lead(db, staff, id)
  edited = change.over(Setup(saved))
  if edited.terms != saved.terms and db.deals.count_under(id) > 0 {
    fail calls.invalid(
      "A caller has taken a prospect, so the pitches and the waiting period can't change now."
    )
  }

  db.campaigns.put(id, Campaign { ..saved, name: edited.name, terms: edited.terms })
  edited
}

// The first deal fixes the terms for good, so they have to be the ones that the lead has read.
export mutation open(staff: Staff, edit db: State, id: Text, seen: Seen<Terms>) {
  saved = access.campaign_to_lead(db, staff, id)
  seen.check_unchanged(saved.terms)
  db.campaigns.put(id, Campaign { ..saved, is_open: true })
}

// This stops new deals. The clocks that are running go on, and so does logging.
export mutation pause(staff: Staff, edit db: State, id: Text) {
  saved = access.campaign_to_lead(db, staff, id)
  db.campaigns.put(id, Campaign { ..saved, is_open: false })
}

export mutation delete(staff: Staff, edit db: State, now: Now, seen: Seen<Summary>) {
  id = seen.value.id
  if not db.campaigns.has(id) { return }
  if db.deals.count_under(id) > 0 {
    fail calls.invalid("A caller has taken a prospect, so this campaign can only be paused.")
  }

  seen.check_unchanged(summarize(db, User.of_staff(staff), now, id))
  _ = db.prospects.remove_range(:under(id))
  db.campaigns.remove(id)
}
