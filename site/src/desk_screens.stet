// A caller's desk, where they take a prospect, make the call and log it.
import icons { Icon }
import router
import ../../src/call_log
import ../../src/campaigns
import ../../src/desk
import ./call_sheet { CallSheetView }
import ./layout { Shell }
import ./own_prospects { OwnProspects }
import ./parts { CampaignHeading }

view DeskLayout(id: Text, children: view()) at "/desk/{id}" in Shell {
  live summary = await Server.campaigns.summary(id)
  live mine = await Server.desk.mine(id)

  <header><CampaignHeading summary={@summary}/></header>
  <div class="desk">
    <div class="card">children()</div>
    <OwnProspects campaign_id={id} own={@mine.prospects}/>
  </div>
}

view NextProspectScreen(id: Text) at "/desk/{id}" in DeskLayout {
  live mine = await Server.desk.mine(id)

  // The prospect for whom they owe a result, which stops them from taking another (src/owed.stet).
  live owed = @mine.prospects.first_where(it => it.progress is :running and it.outcome is none)

  <div class="next">
    <div class="face-down" aria-hidden="true">
      <span class="version-a">"A"</span>
      <span class="version-b">"B"</span>
      <span>"?"</span>
    </div>
    <h2>{@mine.obstacle else "Who's next?"}</h2>
    if @owed is some(prospect) {
      <a class="button primary" href="/desk/{id}/{prospect.id}">"Go to {prospect.contact.name}"</a>
    } else if @mine.obstacle is none {
      <p class="muted">
        "The name is drawn at random. You'll see which pitch to use once they're yours, and they can't be put back."
      </p>
      <button
        class="primary"
        on.click={
          prospect_id = await Server.desk.take_next(id)
          router.push("/desk/{id}/{prospect_id}")
        }
      >
        <Icon name={icons.shuffle}/>"Take a prospect"
      </button>
    }
  </div>
}

view CallScreen(id: Text, prospect_id: Text) at "/desk/{id}/{prospect_id}" in DeskLayout {
  live sheet = await Server.call_log.sheet(id, prospect_id)

  <title>{@sheet.contact.name}</title>
  <CallSheetView campaign_id={id} sheet={@sheet} on.close={router.push("/desk/{id}")}/>
}
