// The first screen, which lists the campaigns.
import icons { Icon }
import ../../src/account
import ../../src/campaigns { Summary }
import ./layout { Shell }
import ./parts { StageBadge }

view CampaignsScreen() at "/" in Shell {
  live summaries = await Server.campaigns.list()
  live is_lead = await Server.account.is_lead()

  <header>
    <hgroup>
      <h1>"Campaigns"</h1>
      <p>"Each one tries two opening pitches on one list of prospects."</p>
    </hgroup>
    if @is_lead {
      <a class="button primary" href="/new-campaign"><Icon name={icons.plus}/>"New campaign"</a>
    }
  </header>
  if not @summaries.is_empty() {
    <ul class="campaigns">
      for summary in @summaries { <CampaignCard summary={summary} is_lead={@is_lead}/> }
    </ul>
  } else if @is_lead {
    <HowItWorks/>
  } else {
    <p class="empty">
      "There's nothing to call yet. A campaign will be here as soon as your lead opens one."
    </p>
  }
}

view CampaignCard(summary: Summary, is_lead: Bool) {
  live address: Href = if is_lead { "/campaigns/{summary.id}" } else { "/desk/{summary.id}" }

  <li class="card stack">
    <div class="row">
      <h2><a href={@address}>{summary.name}</a></h2>
      <StageBadge stage={summary.stage}/>
    </div>
    <p class="muted">"{summary.waiting_days.with_noun("day", "days")} to say yes"</p>
    <dl>
      <div><dt>"Left to take"</dt><dd>{summary.untaken.with_commas()}</dd></div>
      <div>
        <dt>
          if is_lead { "Still running" } else { "Yours, running" }
        </dt>
        <dd>{summary.running.with_commas()}</dd>
      </div>
      <div>
        <dt>
          if is_lead { "Counted" } else { "Yours, ended" }
        </dt>
        <dd>{summary.ended.with_commas()}</dd>
      </div>
    </dl>
  </li>
}

view HowItWorks() {
  <ol class="campaigns">
    <li class="card stack">
      <h2>"1. Write two pitches"</h2>
      <p class="muted">"Say how many days a prospect has to say yes, and paste in your list."</p>
    </li>
    <li class="card stack">
      <h2>"2. Callers take prospects"</h2>
      <p class="muted">
        "Names are drawn at random, and each caller gets both pitches equally often."
      </p>
    </li>
    <li class="card stack">
      <h2>"3. Compare the yeses"</h2>
      <p class="muted">
        "A prospect counts once their time is up, so quick answers don't skew the result."
      </p>
    </li>
  </ol>
}
