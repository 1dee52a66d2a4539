// Where a lead picks who gets a caller's running prospects.
import calls
import widgets/dialog
import widgets/toasts
import ../../src/hand_overs
import ../../src/people { Person }
import ../../src/results { CallerResults }

// `running` follows the results, so it can change while this is open.
pub view HandOverDialog(campaign_id: Text, from: CallerResults, running: Int, on.close) {
  live everyone = Server.people.list()
  live decision = calls.deciding_on(running)

  fn hand_over(to_id: Text) {
    seen = copy @decision.seen
    await Server.hand_overs.hand_over(campaign_id, from.id, to_id, seen)
    toasts.show("Handed over {seen.value.with_noun("prospect", "prospects")}.", kind: :success)
    await on.close()
  }

  <dialog.AlertDialog aria-label="Hand over prospects" on.close={on.close()}>
    // allow(unchecked-edit): the picker starts blank, and shows no saved value.
    <form key={from.id} data-never-store="" on.submit={await hand_over(form)}>
      <h2>"Hand over {from.name}'s prospects?"</h2>
      <p class="muted">
        if running == 0 {
          "{from.name} has no running prospects here now, so there's nobody to move."
        } else {
          <strong>"{running.with_noun("running prospect", "running prospects")} will move."</strong>
          " They keep their versions, deadlines and calls. Any whose time has ended stay with {from.name}."
        }
      </p>
      <CallerPicker everyone={@everyone} from_id={from.id}/>
      <footer>
        <button type="button" on.click={on.close()}>"Cancel"</button>
        <button class="primary" disabled={running == 0}>"Hand them over"</button>
      </footer>
    </form>
  </dialog.AlertDialog>
}

// Two callers may have one name, so each has their address too.
view CallerPicker(everyone: List<Person>?, from_id: Str) {
  live callers = (everyone else []).filter(it => {
    it.role is :caller and not it.is_invited and not it.is_disabled and it.id != from_id
  })

  <div>
    <label>
      "New caller"
      <select name="to_id" required autofocus>
        <option value="">"Choose a caller"</option>
        for caller in @callers {
          <option value={caller.id}>"{caller.name} ({caller.email})"</option>
        }
      </select>
    </label>
  </div>
  if everyone is not none and @callers.is_empty() {
    <p class="muted">"No other caller can have them. Invite or enable one under People."</p>
  }
}
