// The prospects that a caller has taken or been handed, in piles by what's left to do.
import locale
import router
import text_search
import widgets/tabs
import ../../share/phone { is_found_by }
import ../../src/prospects { Prospect }
import ../../src/records { Contact }
import ./parts { DoNotCallBadge, Mark, OutcomeBadge }

table Pile    | label: Str    | if_empty: Str {
  follow_up   | "Follow up"   | "There's nobody to follow up."
  answered    | "Answered"    | "A yes or a no stays here until its time ends."
  ended       | "Ended"       | "Nobody's time has ended yet."
  do_not_call | "Do not call" | "None of your prospects is on the do-not-call list."
}

fn pile_of(prospect: Prospect) -> Pile {
  if prospect.is_do_not_call { return :do_not_call }
  if prospect.progress is :ended { return :ended }
  if prospect.outcome is some(:yes | :no) { :answered } else { :follow_up }
}

fn matches(contact: Contact, search: Str) -> Bool {
  is_found_by(contact.phone, search)
    or text_search.contains("{contact.name} {contact.company} {contact.phone}", search.trim())
}

// `own` has the latest deal first.
pub view OwnProspects(campaign_id: Text, own: [Prospect]) {
  var pile = Pile.follow_up
  var search = ""

  <aside class="stack">
    // Their totals for A and B aren't shown, since those would announce the next version.
    <h2>"Your prospects"</h2>
    <input
      type="search"
      aria-label="Search"
      placeholder="Find a name, company or number"
      value={edit @search}
    />
    if not @search.is_blank() {
      <Rows
        campaign_id={campaign_id}
        rows={own.filter(it => matches(it.contact, @search))}
        if_empty="None of your prospects match that."
      />
    } else {
      <tabs.Tabs
        id="piles"
        aria-label="Your prospects"
        items={Pile.all}
        selected={@pile}
        on.select={@pile = value}
      >
        view label(tab) { "{tab.label} ({own.count(it => pile_of(it) == tab)})" }
      </tabs.Tabs>
      <tabs.Panel id="piles">
        // Follow-ups begin with whoever has the least time left.
        rows = own.filter(it => pile_of(it) == @pile)
        <Rows
          campaign_id={campaign_id}
          rows={if @pile is :follow_up { rows.reversed() } else { rows }}
          if_empty={@pile.if_empty}
        />
      </tabs.Panel>
    }
  </aside>
}

view Rows(campaign_id: Text, rows: [Prospect], if_empty: Str) {
  if rows.is_empty() { <p class="empty">{if_empty}</p> }
  <ul>
    for prospect in rows {
      <li>
        <a
          href="/desk/{campaign_id}/{prospect.id}"
          aria-current={if router.segments().last() == prospect.id { "page" }}
        >
          if prospect.version is some(version) { <Mark version={version}/> }
          <div>
            <strong>{prospect.contact.name}</strong>
            <small class="muted">{prospect.contact.company}</small>
            if prospect.is_do_not_call { <span><DoNotCallBadge/></span> }
          </div>
          <div>
            <OutcomeBadge outcome={prospect.outcome}/>
            if prospect.progress is :running and prospect.ends_at is some(ends_at) {
              <small class="muted">"until {locale.date_time(ends_at, :month_and_day)}"</small>
            }
          </div>
        </a>
      </li>
    }
  </ul>
}
