// The dialog where a lead adds prospects to a campaign's list.
import calls
import icons { Icon }
import uploads
import widgets/dialog
import widgets/tabs
import widgets/toasts
import ../../src/prospects
import ../../src/records { Contact }
import ./layout { Field }
import ./line_warning { LineWarning }
import ./spreadsheet { read_contacts, Reading }

table Way | label: Str {
  many    | "From a spreadsheet"
  one     | "Just one"
}

pub view AddProspectsDialog(campaign_id: Text, on.close) {
  var way = Way.many

  fn add(contacts: List<Contact>) {
    added = await Server.prospects.add(campaign_id, contacts)
    var news = "Added {added.count.with_noun("prospect", "prospects")}."
    if added.held_back > 0 {
      news += " {added.held_back.with_noun("is", "are")} held back by the do-not-call list."
    }

    if added.count < contacts.size {
      news += " Skipped {contacts.size - added.count} already on the list."
    }

    toasts.show(news)
    await on.close()
  }

  <dialog.AlertDialog class="roomy" aria-label="Add to the list" on.close={on.close()}>
    <div class="stack">
      <h2>"Add to the list"</h2>
      <tabs.Tabs
        id="ways"
        aria-label="How to add"
        items={Way.all}
        selected={@way}
        on.select={@way = value}
      >
        view label(tab) { {tab.label} }
      </tabs.Tabs>
      <tabs.Panel id="ways">
        // Both forms stay drawn, so that each keeps its text.
        <div hidden={@way != :many}>
          <SpreadsheetForm on.add={await add(value)} on.cancel={on.close()}/>
        </div>
        <div hidden={@way != :one}>
          <OneProspectForm on.add={await add([value])} on.cancel={on.close()}/>
        </div>
      </tabs.Panel>
    </div>
  </dialog.AlertDialog>
}

view SpreadsheetForm(on.add: List<Contact>, on.cancel) {
  var text = ""
  live reading = read_contacts(@text)

  fn load(file: File) {
    contents = await Files.read_text(file)
    @text = contents else fail calls.invalid(
      "That file can't be read. Save it as “CSV UTF-8”, or paste its cells."
    )
  }

  // The whole list is too sensitive to keep on the device, as the page does with other typing.
  <form data-never-store="" on.submit={await on.add(@reading.contacts)}>
    <div>
      <label>
        "Paste your rows"
        <textarea
          class="rows"
          placeholder="Dana Whitfield, 415 555 0134, Harbor Dental, Best before noon"
          value={edit @text}
          autofocus
        ></textarea>
      </label>
      <small class="muted">
        "The columns are name, phone, company and note. With a heading row, they can be in any order."
      </small>
    </div>
    <Preview reading={@reading}/>
    <footer>
      <uploads.FileButton
        class="ghost"
        accept=".csv,.tsv,.txt"
        multiple={false}
        on.files={for file in value { await load(file) }}
      >
        <Icon name={icons.upload}/>"Open a CSV file"
      </uploads.FileButton>
      <button type="button" on.click={on.cancel()}>"Cancel"</button>
      <button class="primary" disabled={@reading.contacts.is_empty()}>
        "Add {@reading.contacts.size.with_noun("prospect", "prospects")}"
      </button>
    </footer>
  </form>
}

view Preview(reading: Reading) {
  if reading.contacts.first() is some(first) {
    <p class="preview">
      "The first is "<strong>{first.name}</strong>
      if not first.company.is_blank() { " of {first.company}" }
      ", on {first.phone}."
    </p>
  }
  <LineWarning
    title="{reading.problems.size.with_noun("row", "rows")} can't be added"
    remarks={reading.problems}
  />
  <LineWarning title="Check before you add" remarks={reading.doubts}/>
}

view OneProspectForm(on.add: Contact, on.cancel) {
  <form on.submit={await on.add(form)}>
    <Field label="Their name" name="name" required autocomplete="off"/>
    <Field label="Their phone" name="phone" type="tel" required autocomplete="off"/>
    <Field label="Their company" name="company" autocomplete="off"/>
    <Field label="Note for the caller" name="note" autocomplete="off"/>
    <footer>
      <button type="button" on.click={on.cancel()}>"Cancel"</button>
      <button class="primary">"Add prospect"</button>
    </footer>
  </form>
}
