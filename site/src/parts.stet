// Small pieces that several screens draw.
import ../../src/campaigns { Stage }
import ../../src/deal { Version }

pub table letter(version: Version) -> Str {
  :a => "A"
  :b => "B"
}

pub view Mark(version: Version) {
  <span class="mark version-{version.name}">{letter(version)}</span>
}

pub view StageBadge(stage: Stage) {
  match stage {
    :open => <span class="badge success">"Open"</span>
    :draft => <span class="badge">"Draft"</span>
    :paused => <span class="badge warning">"Paused"</span>
    :finished => <span class="badge">"Finished"</span>
  }
}
