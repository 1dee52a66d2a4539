// What the server saves, and the rules that it follows. Rows are held in memory, and each change is
// synced to a log on disk before the reply is sent.
import server/members
import server/private_rows { Private }
import server/saved_state
import server/store
import ../share/phone { local_digits }
import ./deal { Deal, Version }
import ./do_not_call_spec
import ./records { Call, Campaign, Entry, HandOver, Listing }
import ./roles { Role }
import ./rules
import ./valid

// A form shows the message that follows each `where`.
pub type UserName = Text
  where not it.is_blank() and it.char_count() <= 100, "Enter a name of up to 100 characters."

// A campaign's id and a prospect's.
pub type ProspectKey = (Text, Text)

// The keys of both are a campaign's id and a caller's, and `version` adds the version's number.
pub data DealIndexes { caller: store.Index<(Text, Text)>, version: store.Index<(Text, Text, Int)> }

pub DealIndexes is store.Indexes<ProspectKey, Deal> {
  fn add_keys(edit self, key: ProspectKey, dealt: Deal) {
    @caller.add((key.0, dealt.caller_id))
    @version.add((key.0, dealt.caller_id, Int(dealt.version)))
  }
}

// The key is the digits by which an entry's number is matched.
pub data EntryIndexes { in_force: store.Index<Text> }

pub EntryIndexes is store.Indexes<Text, Entry> {
  fn add_keys(edit self, _id: Text, entry: Entry) {
    if entry.lift is not none { return }
    number = local_digits(entry.phone.read_for_index(@in_force))
    @in_force.add_unique(number)
  }
}

// Whatever is private is owned by its prospect or entry, and only access.stet can look inside it.
pub type State {
  // By user id. Show these to others, and not email addresses.
  pub names: store.Table<Text, UserName> = store.Table(),
  pub campaigns: store.Table<Text, Campaign> = store.Table(),  // by id
  pub prospects: store.Table<ProspectKey, Private<Listing>> = store.Table(),

  // A prospect has a row here once they've been taken.
  pub deals: store.Table<ProspectKey, Deal, store.InMemory, DealIndexes> = store.Table(),

  // By the prospect's key, and then the call's id.
  pub calls: store.Table<(Text, Text, Text), Call> = store.Table(),

  // By the prospect's key, and then the hand-over's id.
  pub hand_overs: store.Table<(Text, Text, Text), HandOver> = store.Table(),

  // One list for all campaigns, by id.
  pub do_not_call: store.Table<Text, Entry, store.InMemory, EntryIndexes> = store.Table(),
}

pub State is store.Tables

pub fn State.dealt_count(self, campaign_id: Str, caller_id: Str, version: Version) -> Int {
  // Dealing and the rules both call this, so only this claim would notice a mistake in the index.
  claim result == @dealt_to(campaign_id, caller_id, version).size()

  count = @deals.count_by(it => it.version, (campaign_id, caller_id, Int(version)))
  if count >= 1 << 50 {
    panic("an index stops counting here, long after memory has run out")
  }

  count
}

// For claims: a caller's deals of one version, picked from the rows themselves.
pub spec fn State.dealt_to(
  self,
  campaign_id: Str,
  caller_id: Str,
  version: Version,
) -> SpecMap<ProspectKey, Deal> {
  @deals.contents().filter((key, it) => {
    key.0 == campaign_id and it.caller_id == caller_id and it.version == version
  })
}

// For claims: all of a campaign's saved deals, found with no index or range that could be wrong.
pub spec fn State.deals_in(self, campaign_id: Str) -> [Deal] {
  @deals.entries().filter(row => row.0.0 == campaign_id).map(row => row.1)
}

// Whether this number, however it's written, is on the do-not-call list.
pub fn State.is_listed(self, phone: Str) -> Bool {
  claim result == do_not_call_spec.is_listed(self, phone)

  @do_not_call.find(it => it.in_force, local_digits(phone)) is not none
}

pub const database = saved_state.Database<State>.new()

// Users sign in with an email address that they've shown is theirs. Their session is in a cookie.
pub const store_options: saved_state.Options = saved_state.Options {
  members: members.Options {
    token_transport: :cookie,
    names: :confirmed_emails,
    // So that an admin who leaves can be removed by another. Any admin can then demote or disable
    // the rest, as README.md says.
    top_role: Role.admin.rank(),
  },
}

pub State is saved_state.Stored {
  keeps_members = true
  keeps_jobs = true
  staff_role = Role.lead.rank()  // The lowest rank for an export that takes `Staff`.

  // This runs after every change, whichever mutation made it. If a rule is broken, nothing is
  // saved. Each `proved require` also has `stet prove` show that no mutation can break that rule.
  fn rules(before: State, after: State, edit tx: saved_state.Tx) {
    // A new table won't compile until it's listed here, as a reminder to give it a rule.
    State { names, campaigns: _, prospects: _, deals: _, calls: _, hand_overs: _, do_not_call: _ } =
      after
    is_lead = roles.is_lead(tx.role)

    only_own_name = names.all_changes(before.names, (member_id, _, _) => member_id == tx.user_id)
    tx.guard_rule("only a lead can set someone else's name", is_lead or only_own_name)

    kept_leads = tx.keeps_rule(
      "only a lead changes a campaign or its list",
      is_lead or rules.leaves_campaigns_and_lists(before, after),
    )
    proved require kept_leads

    kept_terms = tx.keeps_rule(
      "the pitches and the waiting period are fixed once anyone is dealt",
      rules.terms_are_fixed(before, after),
    )
    proved require kept_terms

    kept_fair_start = tx.keeps_rule(
      "a caller takes their own prospects, from an open campaign, and each gets the full period",
      rules.deals_start_fairly(before, after, tx),
    )
    proved require kept_fair_start

    kept_deals = tx.keeps_rule(
      "once dealt, a prospect's version, deadline and details never change",
      rules.deals_are_final(before, after) and rules.dealt_prospects_are_fixed(before, after),
    )
    proved require kept_deals

    kept_callers = tx.keeps_rule(
      "a prospect's caller changes only by a hand-over",
      rules.callers_change_only_by_hand_overs(before, after),
    )
    proved require kept_callers

    kept_hand_overs = tx.keeps_rule(
      "a hand-over says which lead made it and when, and is never edited or removed",
      rules.hand_overs_are_only_added_by_leads(before, after, tx),
    )
    proved require kept_hand_overs

    kept_moves = tx.keeps_rule(
      "a hand-over moves a running prospect from their caller to another",
      rules.hand_overs_move_running_prospects(before, after),
    )
    proved require kept_moves

    kept_deadlines = tx.keeps_rule(
      "a result can't change once the time is up",
      rules.results_change_in_time(before, after, tx),
    )
    proved require kept_deadlines

    kept_own_results = tx.keeps_rule(
      "only a prospect's caller or a lead logs their result",
      is_lead or rules.results_are_ones_own(before, after, tx),
    )
    proved require kept_own_results

    kept_history = tx.keeps_rule(
      "a call says who logged it and when, and is never edited or removed",
      rules.calls_are_only_added(before, after, tx),
    )
    proved require kept_history

    kept_calls_count = tx.keeps_rule(
      "a call is to a dealt prospect, and becomes their result if it's in time",
      rules.calls_in_time_become_results(before, after),
    )
    proved require kept_calls_count

    kept_results_logged = tx.keeps_rule(
      "a result changes only when a call is logged",
      rules.results_change_only_by_calls(before, after),
    )
    proved require kept_results_logged

    kept_balance = tx.keeps_rule(
      "no deal or hand-over takes a caller out of balance",
      rules.callers_stay_balanced(before, after),
    )
    proved require kept_balance

    kept_one_owed = tx.keeps_rule(
      "no take or hand-over gives a caller a second running prospect with no result",
      rules.nobody_comes_to_owe_two(before, after, tx),
    )
    proved require kept_one_owed

    kept_held_back = tx.keeps_rule(
      "nobody is dealt while their number is on the do-not-call list",
      rules.deals_nobody_listed(before, after),
    )
    proved require kept_held_back

    kept_entries = tx.keeps_rule(
      "a do-not-call entry says who listed it and when, and is never erased",
      rules.entries_are_kept(before, after, tx),
    )
    proved require kept_entries

    kept_lifts = tx.keeps_rule(
      "only a lead lifts an entry, just once, and the lift says who and when",
      rules.entries_are_lifted_by_leads(before, after, tx),
    )
    proved require kept_lifts

    kept_listers = tx.keeps_rule(
      "only a lead lists a number without a call",
      rules.entries_come_from_leads_or_calls(before, after, tx),
    )
    proved require kept_listers

    kept_requests = tx.keeps_rule(
      "a request not to be called is only saved with its number listed",
      rules.requests_are_listed(before, after),
    )
    proved require kept_requests

    // This is proved but never run, since running it would mean looking inside private rows.
    proved require tx.skips_proof or rules.adds_no_rounded_number(before, after)

    // The rules above look at the rows that changed, and this says what follows for all the rest.
    if not tx.skips_proof {
      proof valid.balance_is_kept(before, after)
      proved require if valid.is_balanced(before) { valid.is_balanced(after) }
      proved require if valid.never_owed_two(before) { valid.never_owed_two(after) }
    }
  }

  // A new release also tests these on all the rows that it starts with.
  fn invariants(before: State, after: State, edit checks: saved_state.Checks) {
    checks.guard_rule(
      "each caller's totals for the two versions differ by at most one",
      rules.callers_are_balanced(before, after),
    )

    // This is only guarded, since a proof doesn't know that a new call's id sorts last.
    checks.guard_rule(
      "a result is that of the history's last call in time",
      rules.results_match_histories(before, after),
    )
  }
}
