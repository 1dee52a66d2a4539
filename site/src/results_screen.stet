// The two versions' results side by side, with the prospects who are still running kept apart.
import icons { Icon }
import locale
import ../../src/campaigns
import ../../src/comparison { Tally }
import ../../src/deal { Version }
import ../../src/results { Results }
import ./callers_table { CallersTable }
import ./campaign_layout { CampaignLayout }
import ./parts { Mark, outcome_label }
import ./verdict_card { VerdictCard }

view ResultsScreen(id: Text) at "/campaigns/{id}" in CampaignLayout {
  live found = await Server.results.of_campaign(id)
  live setup = await Server.campaigns.setup(id)

  if @found.callers.is_empty() {
    <p class="empty">
      "Nobody has been taken yet. Results will be here once the campaign has prospects, and callers have started on them."
    </p>
  } else {
    <div class="stack">
      <hgroup>
        <h2>"The comparison"</h2>
        <p>"Everyone whose full waiting period has ended, whether or not they were reached."</p>
      </hgroup>
      <div class="sides counted">
        <CountedCard version={:a} title={@setup.terms.a.title} tally={@found.sides.a.counted}/>
        <CountedCard version={:b} title={@setup.terms.b.title} tally={@found.sides.b.counted}/>
      </div>
      <VerdictCard judged={@found.verdict} may_change={@found.last_end is not none}/>
    </div>
    <StillRunning found={@found}/>
    <div class="stack">
      <hgroup>
        <h2>"By caller"</h2>
        <p>
          "Each caller's totals for A and B stay within one, so a strong caller lifts both. The unreached are all who are Not reached or Not called, running or ended."
        </p>
      </hgroup>
      <CallersTable campaign_id={id} callers={@found.callers}/>
    </div>
  }
}

view CountedCard(version: Version, title: Str, tally: Tally) {
  live rate = F64(tally.yes) / F64(max(1, tally.total))

  <div class="version-card version-{version.name}">
    <h3><Mark version={version}/><span class="title">{title}</span></h3>
    <div class="score">
      <p><strong>{tally.yes.with_commas()}</strong>" of {tally.total.with_commas()} said yes"</p>
      if tally.total > 0 { <p class="rate">{locale.percent(@rate, decimals: 1)}</p> }
    </div>
    <div class="bar" aria-hidden="true"><div style.width="{(100.0 * @rate).round()}%"></div></div>
    <dl>
      <div><dt>{outcome_label(:no)}</dt><dd>{tally.no.with_commas()}</dd></div>
      <div><dt>{outcome_label(:undecided)}</dt><dd>{tally.undecided.with_commas()}</dd></div>
      <div><dt>{outcome_label(:not_reached)}</dt><dd>{tally.not_reached.with_commas()}</dd></div>
      <div><dt>{outcome_label(none)}</dt><dd>{tally.not_called.with_commas()}</dd></div>
    </dl>
  </div>
}

view StillRunning(found: Results) {
  <div class="running stack">
    <h2 class="row"><Icon name={icons.hourglass}/>"Still running, and not counted yet"</h2>
    if found.next_end is some(next) and found.last_end is some(last) {
      <div class="sides">
        <RunningCount version={:a} tally={found.sides.a.running}/>
        <RunningCount version={:b} tally={found.sides.b.running}/>
      </div>
      <p class="muted">
        "Even an early yes waits out its time. The next is counted {locale.date_time(next)}, and the last {locale.date_time(last)}."
      </p>
    } else {
      <p class="muted">"Nobody. Everyone who has been taken is in the comparison."</p>
    }
  </div>
}

view RunningCount(version: Version, tally: Tally) {
  <div class="row">
    <Mark version={version}/>
    <p>
      <strong>{tally.total.with_noun("prospect", "prospects")}</strong>
      ", with {tally.yes.with_noun("early yes", "early yeses")}"
    </p>
  </div>
}
