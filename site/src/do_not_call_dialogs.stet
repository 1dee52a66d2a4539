// The dialogs where a lead changes the do-not-call list.
import widgets/dialog
import widgets/toasts
import ../../src/do_not_call { ShownEntry }
import ./layout { Field }
import ./line_warning { LineWarning }
import ./number_paste { NumberReading, read_numbers }

pub view PasteDialog(on.close) {
  var text = ""
  live reading = read_numbers(@text)

  fn paste(take sent: NumberReading) {
    added = await Server.do_not_call.paste(sent.phones)
    var news = "Added {added.with_noun("number", "numbers")}."
    if added < sent.phones.size {
      news += " {(sent.phones.size - added).with_noun("was", "were")} already listed or repeated."
    }

    if not sent.doubts.is_empty() {
      news += " {sent.doubts.size.with_noun("was", "were")} doubtful."
    }

    if not sent.problems.is_empty() {
      news += " {sent.problems.size.with_noun("line was", "lines were")} left out."
    }

    toasts.show(news)
    await on.close()
  }

  <dialog.AlertDialog class="roomy" aria-label="Add to the do-not-call list" on.close={on.close()}>
    // As with a list of prospects, this is too sensitive to keep on the device.
    <form data-never-store="" on.submit={await paste(@reading)}>
      <h2>"Add to the do-not-call list"</h2>
      <label>
        "Numbers, one to a line"
        <textarea class="rows" placeholder="415 555 0134" value={edit @text} autofocus></textarea>
      </label>
      <LineWarning
        title="{@reading.doubts.size.with_noun("line is", "lines are")} doubtful"
        remarks={@reading.doubts}
      />
      <LineWarning
        title="{@reading.problems.size.with_noun("line", "lines")} will be left out"
        remarks={@reading.problems}
      />
      <footer>
        <button type="button" on.click={on.close()}>"Cancel"</button>
        <button class="primary" disabled={@reading.phones.is_empty()}>
          "Add {@reading.phones.size.with_noun("number", "numbers")}"
        </button>
      </footer>
    </form>
  </dialog.AlertDialog>
}

pub view LiftDialog(entry: ShownEntry, on.close) {
  <dialog.AlertDialog aria-label="Lift an entry" on.close={on.close()}>
    <form
      key={entry.id}
      on.submit={
        await Server.do_not_call.lift(entry.id, form)
        toasts.show("Lifted {entry.phone}.")
        await on.close()
      }
    >
      <h2>"Lift {entry.phone}?"</h2>
      <p class="muted">
        "This frees everyone with the same last seven digits, even someone who asked later. They can then be dealt and rung again. The entry stays, with your name and reason."
      </p>
      <Field label="Your reason" name="reason" autocomplete="off" autofocus/>
      <footer>
        <button type="button" on.click={on.close()}>"Cancel"</button>
        <button class="danger">"Lift it"</button>
      </footer>
    </form>
  </dialog.AlertDialog>
}
