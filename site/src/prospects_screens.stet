// A lead's table of a campaign's prospects, and the sheet that opens over it for one of them.
import fields
import icons { Icon }
import locale
import router
import extra/data_table { column, DataTable, FilterOption, Query }
import widgets/dialog
import ../../src/call_log
import ../../src/deal { Version }
import ../../src/prospects { Progress, Prospect }
import ../../src/records { Outcome }
import ./add_prospects { AddProspectsDialog }
import ./call_sheet { CallSheetView }
import ./campaign_layout { CampaignLayout }
import ./download
import ./number_search { NumberSearch }
import ./parts {
  do_not_call_label, DoNotCallBadge, letter, Mark, outcome_label, OutcomeBadge, progress_label,
}

// The table can't search or filter by an absent outcome, so being not called is a case here.
table Result  | outcome: Outcome? {
  yes         | :yes
  no          | :no
  undecided   | :undecided
  not_reached | :not_reached
  not_called  | none
}

// There's no result until they're dealt. The last two give the table's search more text to match.
data ProspectRow { prospect: Prospect, result: Result?, extra_search_text: Text, mark: Text }

ProspectRow is fields.Fields

fn row_for(prospect: Prospect, search: NumberSearch) -> ProspectRow {
  is_dealt = prospect.progress is :running | :ended
  ProspectRow {
    prospect,
    result: Result.all.first_where(it => is_dealt and it.outcome == prospect.outcome),
    extra_search_text: search.extra_text_for(prospect.contact.phone),
    mark: do_not_call_label(prospect.is_do_not_call),
  }
}

fn columns() -> List<data_table.Column> {
  versions = Version.all.map(it => FilterOption { value: it.name, label: letter(it) })
  results = Result.all.map(it => FilterOption { value: it.name, label: outcome_label(it.outcome) })
  statuses = Progress.all.map(it => FilterOption { value: it.name, label: progress_label(it) })
  [
    column("prospect.contact.name", "Name", cell_class: "wrap", also_shows: [
      "prospect.contact.company",
    ]),
    column("prospect.contact.phone", "Phone", sortable: false, also_shows: ["extra_search_text"]),
    column("prospect.contact.note", "Note", sortable: false, hidden: true, cell_class: "wrap"),
    column("prospect.progress", "Status", options: statuses, also_shows: ["mark"]),
    column("prospect.caller", "Caller", filter: true),
    column("prospect.version", "Version", options: versions),
    column("result", "Result", options: results),
    column("prospect.ends_at", "Time ends"),
  ]
}

view ProspectsLayout(id: Text, children: view()) at "/campaigns/{id}/prospects" in CampaignLayout {
  live listed = await Server.prospects.list(id)
  var query = Query {}
  live search = NumberSearch(@query.search, @listed, it => it.contact.phone)
  live rows = @listed.map(it => row_for(it, @search))
  live table = data_table.table(
    @rows,
    row => row.prospect.id,
    columns(),
    @query,
    selectable: true,
    on.query: @query = value,
  )
  var is_adding = false

  fn remove_selected() {
    ids = @table.rows_when_selected().map(row => row.prospect.id)
    question = "Remove {ids.size.with_noun("prospect", "prospects")} from the list?"
    if await dialog.confirm(question, accept: "Remove", is_destructive: true) {
      await Server.prospects.remove(id, ids)
      @table.clear_selection()
    }
  }

  <DataTable
    table={@table}
    label="Prospects"
    empty="There's nobody on the list yet. Callers won't see a name until it's dealt to them."
  >
    view cell(row, field) {
      <ProspectCell campaign_id={id} row={row} field={field}/>
    }
    view buttons() {
      if not @table.selected.is_empty() {
        <button on.click={await remove_selected()}>"Remove selected"</button>
      }
      <button on.click={download.save_prospects(@table.matching_rows().map(row => row.prospect))}>
        <Icon name={icons.download}/>"Download"
      </button>
      <button on.click={@is_adding = true}><Icon name={icons.plus}/>"Add prospects"</button>
    }
  </DataTable>
  if @is_adding {
    <AddProspectsDialog campaign_id={id} on.close={@is_adding = false}/>
  }
  children()
}

view ProspectCell(campaign_id: Text, row: ProspectRow, field: Str) {
  prospect = row.prospect

  match field {
    "prospect.contact.name" => <div class="who">
      if prospect.progress is :untaken | :held_back {
        <span>{prospect.contact.name}</span>
      } else {
        <a href="/campaigns/{campaign_id}/prospects/{prospect.id}">{prospect.contact.name}</a>
      }
      <small class="muted">{prospect.contact.company}</small>
    </div>
    "prospect.contact.phone" => "{prospect.contact.phone}"
    "prospect.contact.note" => "{prospect.contact.note}"
    "prospect.progress" => <div>
      <div>{progress_label(prospect.progress)}</div>
      if prospect.is_do_not_call { <DoNotCallBadge/> }
    </div>
    "prospect.caller" => "{prospect.caller}"
    "prospect.version" => if prospect.version is some(version) { <Mark version={version}/> }
    "result" => if row.result is some(result) { <OutcomeBadge outcome={result.outcome}/> }
    else => if prospect.ends_at is some(ends_at) { "{locale.date_time(ends_at)}" }
  }
}

// The layout is the whole of this screen.
view ProspectsScreen(id: Text) at "/campaigns/{id}/prospects" in ProspectsLayout {}

view ProspectScreen(
  id: Text,
  prospect_id: Text,
) at "/campaigns/{id}/prospects/{prospect_id}" in ProspectsLayout {
  live sheet = await Server.call_log.sheet(id, prospect_id)

  fn close() { router.return_to("/campaigns/{id}/prospects") }

  <dialog.Sheet side={:right} class="roomy" aria-label={@sheet.contact.name} on.close={close()}>
    <CallSheetView campaign_id={id} sheet={@sheet} on.close={close()}/>
  </dialog.Sheet>
}
