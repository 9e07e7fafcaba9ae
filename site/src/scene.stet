// The picture above the questions, of what the surveyor sees from where she stands. It only repeats
// the answers, so screen readers skip it.
import ./questions { Choice, Stop }
import ./survey { Survey }
import ./verdicts { Zone }

const ground = 142

pub view Scene(survey: Survey, stop: Stop) {
  <svg class="scene" viewBox="0 0 600 146" aria-hidden="true">
    <path class="hills" d="M0 112q70-30 150-8t170-6t160 2t120-8v60H0z"/>
    <rect class="grass" y={ground - 6} width="600" height="20"/>
    if stop.is_side() {
      zone = verdicts.zone(survey, stop)
      <image href="./pictures/limb.svg" width="600" height="150"/>
      <Beneath things={survey.choices(stop).filter(choice => choice.question == :beneath)}/>
      // Nothing is shown hanging from a tree that has no sound anchor.
      if not survey.has(stop, :no_anchor) { <CutBranch zone={zone} key={zone}/> }
    } else {
      <WholeTree work={survey.choices(:work)}/>
      <image href="./pictures/worker.svg" x="172" y={ground - 46} width="27" height="47"/>
      <image href="./pictures/truck.svg" x="420" y={ground - 59} width="130" height="61"/>
      if survey.has(:overhead, :wires) or survey.has(:overhead, :wires_unsure) {
        <g class="overhead" class.unsure={survey.has(:overhead, :wires_unsure)}>
          <path class="poles" d="M70 140V18M56 26h28M570 140V18M556 26h28"/>
          <path class="lines" d="M0 34q30-2 58-11q250 56 500 0M82 23q250 72 500 0l18 5"/>
        </g>
      }
    }
  </svg>
}

// The things share the ground under the limb, and shrink when there are many.
view Beneath(things: List<Choice>) {
  live width = min(126, 360 / max(1, things.size))
  live height = @width * 2 / 3
  live left = 415 - things.size * @width / 2

  if things.is_empty() {
    <rect class="unknown" x="270" y="62" width="200" height="66" rx="12"/>
    <text x="370" y="109">"?"</text>
  }
  for i, thing in things key thing {
    <image
      class="thing"
      href="./pictures/{thing.name}.svg"
      x={@left + i * @width}
      y={ground + 2 - @height}
      width={@width}
      height={@height}
    />
  }
}

// A piece comes off the limb in the way that the plan says, and none does until the plan knows.
view CutBranch(zone: Zone) {
  match zone {
    :unsurveyed | :under_wires => {}
    :drop | :guard => {
      if zone == :guard { <Worker/> }
      <g transform="translate(208 {ground - 7})"><g class="falling"><Log/></g></g>
    }
    :lower => {
      <path class="rope" d="M200 42L150 85"/>
      <Worker/>
      <g transform="translate(200 42)">
        <g class="swinging">
          <path class="rope paying-out" d="M0 0v76"/>
          <g class="lowered"><Log/></g>
        </g>
        <circle class="pulley" r="5"/>
      </g>
    }
  }
}

view Worker() {
  <image href="./pictures/worker.svg" x="116" y={ground - 68} width="40" height="70"/>
}

view Log() {
  <g class="log">
    <path d="M-22-6H2l7-8 4 3-4 5h13v12h-44q-5-6 0-12z"/>
    <ellipse cx="22" rx="4" ry="6"/>
  </g>
}

// The tree is drawn to its height, with the cuts marked in orange.
view WholeTree(work: List<Choice>) {
  <g transform="translate(300 {ground})">
    <g class="tree" class.short={work.has(:small)} class.tall={work.has(:tall)}>
      <image href="./pictures/tree.svg" x="-100" y="-140" width="200" height="140"/>
      for choice in work {
        if cuts(choice) is some(marks) { <path class="cuts" d={marks}/> }
      }
    </g>
  </g>
}

table cuts(work: Choice) -> Literal? {
  :reduce    => "M-58-52C-88-140 88-140 58-52"
  :lift      => "M-92-62h70M22-62h70"
  :deadwood  => "M-46-72a10 10 0 1 0 0-1M-30-98a10 10 0 1 0 0-1M26-81a10 10 0 1 0 0-1"
  :dismantle => "M-26-8h52M-26-30h52M-92-62H92M-84-98H84"
  else       => none
}
