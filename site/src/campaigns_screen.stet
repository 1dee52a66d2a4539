// The first screen, which lists the campaigns.
import ../../src/campaigns
import ./layout { Shell }

view CampaignsScreen() at "/" in Shell {
  live summaries = await Server.campaigns.list()

  <header>
    <h1>"Campaigns"</h1>
  </header>
  <ul class="list">
    for summary in @summaries { <li>{summary.name}</li> }
  </ul>
}
