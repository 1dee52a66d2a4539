// Goes around a lead's screens for one campaign, with its name, its switch and its sections.
import calls
import form_state
import icons { Icon }
import router
import widgets/dialog
import ../../src/campaigns { Summary }
import ../../src/records { Terms }
import ./layout { Shell }
import ./parts { CampaignHeading }

// The form on the Pitches screen.
pub const setup_form_id: Literal = "setup"

pub view CampaignLayout(id: Text, children: view()) at "/campaigns/{id}" in Shell {
  live summary = await Server.campaigns.summary(id)
  live setup = await Server.campaigns.setup(id)
  live section = Text(router.segments().get(2) else "")

  <header>
    <CampaignHeading summary={@summary}/>
    if @summary.stage is :open {
      <button on.click={await Server.campaigns.pause(id)}><Icon name={icons.pause}/>"Pause"</button>
    } else {
      <OpenButton summary={@summary} terms={@setup.terms}/>
    }
  </header>
  <nav class="sections" aria-label="Campaign">
    <a href="/campaigns/{id}" aria-current={if @section == "" { "page" }}>
      "Results"
    </a>
    <a href="/campaigns/{id}/prospects" aria-current={if @section == "prospects" { "page" }}>
      "Prospects"
    </a>
    <a href="/campaigns/{id}/pitches" aria-current={if @section == "pitches" { "page" }}>
      "Pitches"
    </a>
  </nav>
  children()
}

view OpenButton(summary: Summary, terms: Terms) {
  live decision = calls.deciding_on(terms)

  <button
    class="primary"
    on.click={
      if summary.stage is :draft and form_state.is_dirty(setup_form_id) {
        fail calls.invalid("Save your changes first, or callers would get the campaign as it was.")
      }

      detail =
        "Once a caller takes a prospect, the pitches and the waiting period can't be changed."
      if summary.stage is not :draft
          or await dialog.confirm("Open {summary.name}?", detail, accept: "Open it") {
        await Server.campaigns.open(summary.id, @decision.seen)
      }
    }
  >
    <Icon name={icons.play}/>"Open to callers"
  </button>
}
