// Says in words whether one pitch is ahead, and draws the range that the true gap is likely in.
import ../../src/verdict { Gap, Verdict }
import ./parts { letter }

pub view VerdictCard(judged: Verdict, may_change: Bool) {
  <div class="verdict card pair">
    match judged {
      :too_few(needed) => <hgroup>
        <h3>"Too few to tell"</h3>
        <p>
          "It takes at least {needed} counted prospects for each version to tell a gap from luck."
        </p>
      </hgroup>
      :unclear(gap) => <Finding headline="No clear winner" gap={gap} may_change={may_change}/>
      :ahead(version, gap) => <Finding
        headline="{letter(version)} is ahead by more than luck would explain"
        gap={gap}
        may_change={may_change}
      />
    }
  </div>
}

view Finding(headline: Str, gap: Gap, may_change: Bool) {
  <hgroup>
    <h3>{headline}</h3>
    <p>
      "The gap is {in_points(gap.seen)}. With 95% confidence, the true gap is between {in_points(gap.low)} and {in_points(gap.high)}."
      if may_change {
        " An early gap can fade, so decide once everyone is counted."
      }
    </p>
  </hgroup>
  <GapDrawing gap={gap}/>
}

fn in_points(gap: F64) -> Text {
  points = (100.0 * gap.abs()).to_fixed(1)
  if points == "0.0" { return "0 points" }
  "{points} points for {letter(if gap < 0.0 { :a } else { :b })}"
}

// Level is in the middle, and the range's farther end is 45% of the width from there.
view GapDrawing(gap: Gap) {
  live scale = 45.0 / max(gap.low.abs(), gap.high.abs())

  <div class="drawing" aria-hidden="true">
    <div class="track">
      <div class="half version-a"></div>
      <div class="half version-b"></div>
      <div
        class="range"
        style.left="{(50.0 + gap.low * @scale).round()}%"
        style.right="{(50.0 - gap.high * @scale).round()}%"
      ></div>
      <div class="seen" style.left="{(50.0 + gap.seen * @scale).round()}%"></div>
    </div>
    <div class="axis">
      <span class="version-a">"← A does better"</span>
      <span>"Level"</span>
      <span class="version-b">"B does better →"</span>
    </div>
  </div>
}
