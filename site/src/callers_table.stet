// How many of each version each caller has now, how their counted prospects answered, and how
// many they haven't reached. A lead hands a caller's prospects over from here.
import extra/data_table { column }
import ../../src/comparison { Side }
import ../../src/results { CallerResults }
import ./hand_over_dialog { HandOverDialog }

pub view CallersTable(campaign_id: Text, callers: List<CallerResults>) {
  var handing: CallerResults? = none
  live columns = [
    column("name", "Caller"),
    column("dealt_a", "Dealt A", numeric: true, has_data: false),
    column("dealt_b", "Dealt B", numeric: true, has_data: false),
    column("yes_a", "Counted yeses, A", numeric: true, has_data: false),
    column("yes_b", "Counted yeses, B", numeric: true, has_data: false),
    column("unreached_a", "Unreached, A"),
    column("unreached_b", "Unreached, B"),
    data_table.actions_column("Actions", width: 120),
  ]
  live table =
    data_table.table(callers, caller => caller.id, @columns, default_sort: "name", is_paged: false)

  <data_table.Table table={@table} label="Results by caller" style.max-height="70vh">
    view cell(caller, field) {
      match field {
        "dealt_a" => "{dealt(caller.sides.a)}"
        "dealt_b" => "{dealt(caller.sides.b)}"
        "yes_a" => "{yeses(caller.sides.a)}"
        "yes_b" => "{yeses(caller.sides.b)}"
        "unreached_a" => "{caller.unreached_a}"
        "unreached_b" => "{caller.unreached_b}"
        "actions" => if running(caller) > 0 {
          <button
            class="small"
            aria-label="Hand over {caller.name}'s prospects"
            on.click={@handing = caller}
          >
            "Hand over"
          </button>
        }
        else => "{caller.name}"
      }
    }
  </data_table.Table>
  if @handing is some(from) {
    <HandOverDialog
      campaign_id={campaign_id}
      from={from}
      running={callers.filter(it => it.id == from.id).sum(running)}
      on.close={@handing = none}
    />
  }
}

fn running(caller: CallerResults) -> Int {
  caller.sides.a.running.total + caller.sides.b.running.total
}

fn dealt(side: Side) -> Int { side.counted.total + side.running.total }

fn yeses(side: Side) -> Text { "{side.counted.yes} of {side.counted.total}" }
