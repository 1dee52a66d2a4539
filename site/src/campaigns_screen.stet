// The first screen, which lists the campaigns.
import ../../src/campaigns
import ./layout { Layout }

view CampaignsScreen() at "/" in Layout {
  live summaries = await Server.campaigns.list()

  <header>
    <h1>"Campaigns"</h1>
    <button on.click={Server.sign_out("/")}>"Sign out"</button>
  </header>
  <ul class="list">
    for summary in @summaries { <li>{summary.name}</li> }
  </ul>
}
