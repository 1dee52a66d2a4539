// The leads' do-not-call list. For anyone else the query is refused, and they get the error page.
import fields
import icons { Icon }
import locale
import extra/data_table { column, DataTable, FilterOption, Query }
import ../../src/do_not_call { ShownEntry }
import ./do_not_call_dialogs { LiftDialog, PasteDialog }
import ./download
import ./layout { Shell }
import ./number_search { NumberSearch }

table Status | label: Str {
  in_force   | "In force"
  lifted     | "Lifted"
}

data EntryRow { entry: ShownEntry, status: Status, extra_search_text: Text }

EntryRow is fields.Fields

fn row_for(entry: ShownEntry, search: NumberSearch) -> EntryRow {
  status: Status = if entry.lifted_at is none { :in_force } else { :lifted }
  EntryRow { entry, status, extra_search_text: search.extra_text_for(entry.phone) }
}

fn columns() -> List<data_table.Column> {
  statuses = Status.all.map(it => FilterOption { value: it.name, label: it.label })
  [
    column("entry.phone", "Phone", sortable: false, also_shows: ["extra_search_text"]),
    column("entry.listed_at", "Listed", cell_class: "wrap", also_shows: ["entry.listed_by"]),
    column("entry.prospect", "Prospect", cell_class: "wrap", also_shows: ["entry.campaign"]),
    column("status", "Status", options: statuses),
    column("entry.lifted_at", "Lifted", cell_class: "wrap", also_shows: ["entry.lifted_by"]),
    column("entry.reason", "Reason", sortable: false, cell_class: "wrap"),
    data_table.actions_column("Actions", width: 80),
  ]
}

view DoNotCallScreen() at "/do-not-call" in Shell {
  live entries = await Server.do_not_call.list()
  var query = Query {}
  var is_pasting = false
  var lifting: ShownEntry? = none
  live search = NumberSearch(@query.search, @entries, it => it.phone)
  live rows = @entries.map(it => row_for(it, @search))
  live table =
    data_table.table(@rows, row => row.entry.id, columns(), @query, on.query: @query = value)

  <title>"Do not call"</title>
  <header>
    <hgroup>
      <h1>"Do not call"</h1>
      <p>
        "Nobody is dealt, in any campaign, while an entry in force has their last seven digits."
      </p>
    </hgroup>
  </header>
  <DataTable table={@table} label="Entries" empty="No number has been listed yet.">
    view cell(row, field) {
      <EntryCell row={row} field={field} on.lift={@lifting = row.entry}/>
    }
    view buttons() {
      <button on.click={download.save_entries(@table.matching_rows().map(row => row.entry))}>
        <Icon name={icons.download}/>"Download"
      </button>
      <button on.click={@is_pasting = true}><Icon name={icons.plus}/>"Paste numbers"</button>
    }
  </DataTable>
  if @is_pasting { <PasteDialog on.close={@is_pasting = false}/> }
  if @lifting is some(entry) { <LiftDialog entry={entry} on.close={@lifting = none}/> }
}

view EntryCell(row: EntryRow, field: Str, on.lift) {
  match field {
    "entry.phone" => "{row.entry.phone}"
    "entry.listed_at" => <Signature name={row.entry.listed_by} at={row.entry.listed_at}/>
    "entry.prospect" => if not row.entry.prospect.is_empty() {
      <div class="who">{row.entry.prospect}<small class="muted">{row.entry.campaign}</small></div>
    }
    "status" => "{row.status.label}"
    "entry.lifted_at" => if row.entry.lifted_at is some(at) {
      <Signature name={row.entry.lifted_by} at={at}/>
    }
    "entry.reason" => "{row.entry.reason}"
    else => if row.status is :in_force {
      <button class="small" aria-label="Lift {row.entry.phone}" on.click={on.lift()}>"Lift"</button>
    }
  }
}

view Signature(name: Str, at: Moment) {
  <div class="who"><span>{locale.date_time(at)}</span><small class="muted">{name}</small></div>
}
