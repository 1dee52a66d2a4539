// One prospect who has been taken, as their caller and the leads see them.
import calls
import icons { Icon }
import locale
import widgets/dialog
import widgets/relative_time { RelativeTime }
import widgets/toasts
import ../../src/call_log { CallSheet, LoggedCall }
import ../../src/hand_overs { ShownHandOver }
import ../../src/records { Contact, Note, Outcome }
import ./parts { letter, Mark, outcome_label, OutcomeBadge }

pub view CallSheetView(campaign_id: Text, sheet: CallSheet, on.close) {
  <article class="call-sheet stack">
    <div class="heading">
      <ContactDetails contact={sheet.contact} may_dial={not sheet.is_do_not_call}/>
      <button class="ghost icon" aria-label="Close" on.click={on.close()}>
        <Icon name={icons.x}/>
      </button>
    </div>
    if sheet.is_do_not_call { <DoNotCallWarning sheet={sheet}/> }
    <div class="version-card version-{sheet.version.name} stack">
      <h3>
        <Mark version={sheet.version}/><span>"Version {letter(sheet.version)}: {sheet.title}"</span>
      </h3>
      <p class="spoken">{sheet.script}</p>
    </div>
    <Standing sheet={sheet}/>
    <LogForm campaign_id={campaign_id} sheet={sheet} key={sheet.id} on.logged={on.close()}/>
    <History sheet={sheet}/>
  </article>
}

view ContactDetails(contact: Contact, may_dial: Bool) {
  <div class="contact">
    <h2>{contact.name}</h2>
    <p class="row">
      if may_dial {
        <a class="phone" href={Href.tel(contact.phone)}>
          <Icon name={icons.phone}/>{contact.phone}
        </a>
      } else {
        <span class="phone"><Icon name={icons.phone_off}/>{contact.phone}</span>
      }
      <span>{contact.company}</span>
    </p>
    if not contact.note.is_blank() { <p class="muted">{contact.note}</p> }
  </div>
}

view DoNotCallWarning(sheet: CallSheet) {
  <div class="alert danger" role="alert">
    <Icon name={icons.phone_off}/>
    <div>
      <strong>"Do not call"</strong>
      <p>"This number is on the do-not-call list. If they ring us, you can still log the call."</p>
      if sheet.outcome is none and not sheet.has_ended {
        <p>"They still need a result, so log Not reached without ringing."</p>
      }
    </div>
  </div>
}

view Standing(sheet: CallSheet) {
  <p class="standing row">
    <OutcomeBadge outcome={sheet.outcome}/>
    <span class="muted">
      if sheet.has_ended {
        "Their time ended {locale.date_time(sheet.ends_at)}. A call that's logged now is kept, but won't count."
      } else {
        "A yes counts if it's logged before {locale.date_time(sheet.ends_at)}."
      }
    </span>
  </p>
}

view LogForm(campaign_id: Text, sheet: CallSheet, on.logged) {
  live decision = calls.deciding_on(Int(sheet.history.size))

  fn log(outcome: Outcome, note: Note, asked_not_to_call: Bool) -> Bool {
    name = sheet.contact.name
    if sheet.outcome == :yes and outcome != :yes and not sheet.has_ended {
      detail = "The last call before their time ends is the one that counts."
      if not await dialog.confirm("Replace the yes from {name}?", detail, accept: "Replace it") {
        return false
      }
    }

    if asked_not_to_call {
      question = "Put {name} on the do-not-call list?"
      detail =
        "Nobody on {sheet.contact.phone} will be dealt, in any campaign. Only a lead can lift that."
      if not await dialog.confirm(question, detail, accept: "Log and list") { return false }
    }

    is_in_time = await Server.call_log.log(
      campaign_id, sheet.id, @decision.seen, outcome, note, asked_not_to_call,
    )
    if is_in_time {
      toasts.show("Logged for {name}: {outcome_label(outcome)}.", kind: :success)
    } else {
      toasts.show(
        "Logged for {name}, but their time had ended, so it doesn't count.",
        kind: :warning,
      )
    }

    true
  }

  <form
    on.submit={
      if await log(form) {
        form.reset()
        await on.logged()
      }
    }
  >
    <fieldset name="outcome">
      <legend>"How did the call go?"</legend>
      <div class="outcomes">
        for outcome in Outcome.all {
          <label>
            <input type="radio" name="outcome" value={outcome.name} required/>
            {outcome_label(outcome)}
          </label>
        }
      </div>
    </fieldset>
    <label><input type="checkbox" name="asked_not_to_call"/>"Asked not to be called again"</label>
    <div class="note">
      <div>
        <input
          name="note"
          aria-label="Note"
          placeholder="Add a note, if you like"
          autocomplete="off"
        />
      </div>
      <button class="primary">"Log call"</button>
    </div>
  </form>
}

type HistoryLine = call(LoggedCall) | hand_over(ShownHandOver)

fn HistoryLine.id(self) -> Text {
  match self {
    :call(call) => call.id
    :hand_over(handed) => handed.id
  }
}

fn latest_first(sheet: CallSheet) -> List<HistoryLine> {
  logged = sheet.history.map(it => HistoryLine.call(it))
  handed = sheet.hand_overs.map(it => HistoryLine.hand_over(it))
  (logged + handed).sorted_by(line => line.id()).reversed()
}

view History(sheet: CallSheet) {
  <ol class="history" aria-label="History">
    for line in latest_first(sheet) key line.id() {
      match line {
        :call(call) => <CallRow call={call}/>
        :hand_over(handed) => <HandOverRow handed={handed}/>
      }
    }
    <li>
      <small class="muted">
        "Taken by {sheet.taken_by}, "<RelativeTime at={sheet.dealt_at} is_past={true}/>
      </small>
    </li>
  </ol>
}

view HandOverRow(handed: ShownHandOver) {
  <li>
    <small class="muted">
      "Handed over from {handed.from} to {handed.to} by {handed.handed_by}, "
      <RelativeTime at={handed.handed_at} is_past={true}/>
    </small>
  </li>
}

view CallRow(call: LoggedCall) {
  <li>
    <p class="row">
      <strong>{outcome_label(call.outcome)}</strong>
      <small class="muted">
        "{call.logged_by}, "<RelativeTime at={call.logged_at} is_past={true}/>
      </small>
      if call.is_late { <span class="badge warning">"Too late to count"</span> }
      if call.asked_not_to_call {
        <span class="badge danger">"Asked not to be called again"</span>
      }
    </p>
    if not call.note.is_blank() { <p>{call.note}</p> }
  </li>
}
