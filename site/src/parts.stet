// Small pieces that several screens draw.
import ../../src/campaigns { Stage, Summary }
import ../../src/deal { Version }
import ../../src/prospects { Progress }
import ../../src/records { Outcome }

pub table letter(version: Version) -> Str {
  :a => "A"
  :b => "B"
}

pub view Mark(version: Version) {
  <span class="mark version-{version.name}">{letter(version)}</span>
}

pub view StageBadge(stage: Stage) {
  match stage {
    :open => <span class="badge success">"Open"</span>
    :draft => <span class="badge">"Draft"</span>
    :paused => <span class="badge warning">"Paused"</span>
    :finished => <span class="badge">"Finished"</span>
  }
}

pub view CampaignHeading(summary: Summary) {
  live days = summary.waiting_days.with_noun("day", "days")

  <title>{summary.name}</title>
  <hgroup>
    <h1>{summary.name}</h1>
    <p class="row">
      <StageBadge stage={summary.stage}/>
      <span>"{@days} to say yes · {summary.untaken.with_commas()} left to take"</span>
    </p>
  </hgroup>
}

pub table progress_label(progress: Progress) -> Str {
  :untaken   => "Not taken"
  :held_back => "Held back"
  :running   => "Still running"
  :ended     => "Counted"
}

pub table outcome_label(outcome: Outcome?) -> Str {
  some(:yes)         => "Said yes"
  some(:no)          => "Said no"
  some(:undecided)   => "Undecided"
  some(:not_reached) => "Not reached"
  none               => "Not called"
}

pub view OutcomeBadge(outcome: Outcome?) {
  <span class="badge" class.success={outcome == :yes} class.warning={outcome is none}>
    {outcome_label(outcome)}
  </span>
}

pub fn do_not_call_label(is_do_not_call: Bool) -> Str {
  if is_do_not_call { "Do not call" } else { "" }
}

pub view DoNotCallBadge() {
  <span class="badge danger">{do_not_call_label(true)}</span>
}
