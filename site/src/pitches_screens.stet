// Where a lead writes a campaign's two pitches, and reads or edits them later.
import calls
import editing { Draft }
import icons { Icon }
import router
import widgets/dialog
import widgets/toasts
import ../../src/campaigns { Setup, Summary }
import ../../src/deal { Version }
import ../../src/records { Pitch }
import ./campaign_layout { CampaignLayout, setup_form_id }
import ./layout { Field, Shell }
import ./parts { letter, Mark }

view NewCampaignScreen() at "/new-campaign" in Shell {
  var draft = Draft<Setup>.blank()

  <title>"New campaign"</title>
  <h1>"New campaign"</h1>
  <form
    edits={edit @draft}
    key="new"
    on.submit={
      id = await Server.campaigns.create(form)
      router.push("/campaigns/{id}/prospects")
    }
  >
    <SetupFields setup={edit @draft} is_fixed={false}/>
    <footer>
      <button type="button" on.click={router.push("/")}>"Cancel"</button>
      <button class="primary">"Create campaign"</button>
    </footer>
  </form>
}

view PitchesScreen(id: Text) at "/campaigns/{id}/pitches" in CampaignLayout {
  live setup = await Server.campaigns.setup(id)
  live summary = await Server.campaigns.summary(id)
  live is_fixed = @summary.running + @summary.ended > 0
  var draft = Draft.of(@setup)

  if @is_fixed {
    <p class="alert">
      <Icon name={icons.lock}/>
      "Callers have started, so the pitches and the waiting period are fixed. To try other words, start a new campaign."
    </p>
  }

  // The form starts over when the terms become fixed, so it never shows unsaved words as the pitch.
  <form
    id={setup_form_id}
    edits={edit @draft}
    key={@is_fixed}
    on.submit={
      await Server.campaigns.update(id, form)
      toasts.show("Saved.", kind: :success)
    }
  >
    <SetupFields setup={edit @draft} is_fixed={@is_fixed}/>
    <footer>
      if not @is_fixed { <DeleteButton summary={@summary}/> }
      <button>
        if @is_fixed { "Save name" } else { "Save" }
      </button>
    </footer>
  </form>
}

view SetupFields(edit setup: Draft<Setup>, is_fixed: Bool) {
  <div class="pair">
    <Field label="Campaign name" value={edit @setup.name} required/>
    <div>
      <label>
        "Days to say yes"
        <input type="number" value={edit @setup.terms.waiting_days} readonly={is_fixed} required/>
      </label>
      <small class="muted">"Each prospect's time starts when a caller takes them."</small>
    </div>
    <PitchFields version={:a} pitch={edit @setup.terms.a} is_fixed={is_fixed}/>
    <PitchFields version={:b} pitch={edit @setup.terms.b} is_fixed={is_fixed}/>
  </div>
  <p class="muted">
    <code>"[first name]"</code>", "
    <code>"[name]"</code>", "<code>"[company]"</code>" and "<code>"[caller]"</code>
    " are filled in for each call."
  </p>
}

view PitchFields(version: Version, edit pitch: Draft<Pitch>, is_fixed: Bool) {
  <div class="version-card version-{version.name} stack">
    <h2><Mark version={version}/>"Version {letter(version)}"</h2>
    <Field
      label="Title for {letter(version)}"
      value={edit @pitch.title}
      readonly={is_fixed}
      required
    />
    <div>
      <label>
        "What callers say in {letter(version)}"
        <textarea class="spoken" value={edit @pitch.script} readonly={is_fixed} required></textarea>
      </label>
    </div>
  </div>
}

view DeleteButton(summary: Summary) {
  live decision = calls.deciding_on(summary)

  <button
    type="button"
    class="ghost"
    on.click={
      count = summary.untaken + summary.held_back
      detail = "Its pitches and its {count.with_noun("prospect", "prospects")} will go too."
      if await dialog.confirm(
        "Delete {summary.name}?",
        detail,
        accept: "Delete",
        is_destructive: true,
      ) {
        await Server.campaigns.delete(@decision.seen)
        router.push("/")
      }
    }
  >
    "Delete campaign"
  </button>
}
