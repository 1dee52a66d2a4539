// The dialog where a lead adds prospects to a campaign's list.
import widgets/dialog
import widgets/toasts
import ../../src/prospects
import ../../src/records { Contact }
import ./layout { Field }

pub view AddProspectsDialog(campaign_id: Text, on.close) {
  fn add(contacts: List<Contact>) {
    added = await Server.prospects.add(campaign_id, contacts)
    var news = "Added {added.with_noun("prospect", "prospects")}."
    if added < contacts.size {
      news += " Skipped {contacts.size - added} already on the list."
    }

    toasts.show(news)
    await on.close()
  }

  <dialog.AlertDialog class="roomy" aria-label="Add to the list" on.close={on.close()}>
    <div class="stack">
      <h2>"Add to the list"</h2>
      <OneProspectForm on.add={await add([value])} on.cancel={on.close()}/>
    </div>
  </dialog.AlertDialog>
}

view OneProspectForm(on.add: Contact, on.cancel) {
  <form on.submit={await on.add(form)}>
    <Field label="Their name" name="name" required autocomplete="off"/>
    <Field label="Their phone" name="phone" type="tel" required autocomplete="off"/>
    <Field label="Their company" name="company" autocomplete="off"/>
    <Field label="Note for the caller" name="note" autocomplete="off"/>
    <footer>
      <button type="button" on.click={on.cancel()}>"Cancel"</button>
      <button class="primary">"Add prospect"</button>
    </footer>
  </form>
}
