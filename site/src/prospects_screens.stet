// A lead's table of a campaign's prospects, and the sheet that opens over it for one of them.
import icons { Icon }
import locale
import router
import extra/data_table { column, DataTable, FilterOption }
import widgets/dialog
import ../../src/call_log
import ../../src/deal { Version }
import ../../src/prospects { Progress, Prospect }
import ../../src/records { Outcome }
import ./add_prospects { AddProspectsDialog }
import ./call_sheet { CallSheetView }
import ./campaign_layout { CampaignLayout }
import ./download
import ./parts { letter, Mark, outcome_label, OutcomeBadge, progress_label }

fn columns() -> List<data_table.Column> {
  versions = Version.all.map(it => FilterOption { value: it.name, label: letter(it) })
  outcomes = Outcome.all.map(it => FilterOption { value: it.name, label: outcome_label(it) })
  statuses = Progress.all.map(it => FilterOption { value: it.name, label: progress_label(it) })
  [
    column("contact.name", "Name", cell_class: "wrap", also_shows: ["contact.company"]),
    column("contact.phone", "Phone", sortable: false),
    column("contact.note", "Note", sortable: false, hidden: true, cell_class: "wrap"),
    column("progress", "Status", options: statuses),
    column("caller", "Caller", filter: true),
    column("version", "Version", options: versions),
    column("outcome", "Result", options: outcomes),
    column("ends_at", "Time ends"),
  ]
}

view ProspectsLayout(id: Text, children: view()) at "/campaigns/{id}/prospects" in CampaignLayout {
  live listed = await Server.prospects.list(id)
  live table = data_table.table(@listed, prospect => prospect.id, columns(), selectable: true)
  var is_adding = false

  fn remove_selected() {
    ids = @table.rows_when_selected().map(prospect => prospect.id)
    question = "Remove {ids.size.with_noun("prospect", "prospects")} from the list?"
    if await dialog.confirm(question, accept: "Remove", is_destructive: true) {
      await Server.prospects.remove(id, ids)
      @table.clear_selection()
    }
  }

  <DataTable
    table={@table}
    label="Prospects"
    empty="There's nobody on the list yet. Callers won't see a name until it's dealt to them."
  >
    view cell(prospect, field) {
      <ProspectCell campaign_id={id} prospect={prospect} field={field}/>
    }
    view buttons() {
      if not @table.selected.is_empty() {
        <button on.click={await remove_selected()}>"Remove selected"</button>
      }
      <button on.click={download.save_prospects(@table.matching_rows())}>
        <Icon name={icons.download}/>"Download"
      </button>
      <button on.click={@is_adding = true}><Icon name={icons.plus}/>"Add prospects"</button>
    }
  </DataTable>
  if @is_adding {
    <AddProspectsDialog campaign_id={id} on.close={@is_adding = false}/>
  }
  children()
}

view ProspectCell(campaign_id: Text, prospect: Prospect, field: Str) {
  match field {
    "contact.name" => <div class="who">
      if prospect.progress is :untaken {
        <span>{prospect.contact.name}</span>
      } else {
        <a href="/campaigns/{campaign_id}/prospects/{prospect.id}">{prospect.contact.name}</a>
      }
      <small class="muted">{prospect.contact.company}</small>
    </div>
    "contact.phone" => "{prospect.contact.phone}"
    "contact.note" => "{prospect.contact.note}"
    "progress" => "{progress_label(prospect.progress)}"
    "caller" => "{prospect.caller}"
    "version" => if prospect.version is some(version) { <Mark version={version}/> }
    "outcome" => if prospect.progress is not :untaken { <OutcomeBadge outcome={prospect.outcome}/> }
    else => if prospect.ends_at is some(ends_at) { "{locale.date_time(ends_at)}" }
  }
}

// The layout is the whole of this screen.
view ProspectsScreen(id: Text) at "/campaigns/{id}/prospects" in ProspectsLayout {}

view ProspectScreen(
  id: Text,
  prospect_id: Text,
) at "/campaigns/{id}/prospects/{prospect_id}" in ProspectsLayout {
  live sheet = await Server.call_log.sheet(id, prospect_id)

  fn close() { router.return_to("/campaigns/{id}/prospects") }

  <dialog.Sheet side={:right} class="roomy" aria-label={@sheet.contact.name} on.close={close()}>
    <CallSheetView campaign_id={id} sheet={@sheet} on.close={close()}/>
  </dialog.Sheet>
}
