// The crown as it's seen from above, with north at the top.
import ./questions { Stop, sides }
import ./survey { Survey }
import ./verdicts { Zone }

// The north quarter, with a leafy edge. The other three are this one turned.
const quarter = "M0 0L-65-65A19 19 0 0 1-42-82A19 19 0 0 1-14-91A19 19 0 0 1 14-91A19 19 0 0 1 42-82A19 19 0 0 1 65-65Z"

// `x` and `y` make one step from the trunk towards the side.
data Bearing { degrees: Int, x: Int, y: Int }

table bearing_of(side: Stop) -> Bearing {
  :north => Bearing { degrees: 0, x: 0, y: -1 }
  :east  => Bearing { degrees: 90, x: 1, y: 0 }
  :south => Bearing { degrees: 180, x: 0, y: 1 }
  :west  => Bearing { degrees: 270, x: -1, y: 0 }
  else   => panic("only a side has a bearing")
}

table caption(zone: Zone) -> Str {
  :unsurveyed  => "?"
  :drop        => "DROP"
  :guard       => "LOOKOUT"
  :lower       => "LOWER"
  :under_wires => "WIRES"
}

// A side that isn't surveyed is greyed out, since bare paper would read as clear.
table shading(zone: Zone) -> Literal {
  :unsurveyed  => "#c4bd9f"
  :drop        => "url(#dots)"
  :guard       => "url(#stripes)"
  :lower       => "url(#crosshatch)"
  :under_wires => "url(#sparks)"
}

// `here` is where the surveyor stands, if she's at this tree. `on.visit` hears of a click on a
// side.
pub view Plan(survey: Survey, here: Stop?, on.visit: Stop) {
  live description =
    sides.map(side => "{side.label}: {verdicts.zone(survey, side).label}.").join(" ")

  <svg
    class="plan carbon"
    id={if here is none { none } else { "current-plan" }}
    viewBox="-128 -128 256 256"
    role="img"
    aria-label="Plan of the crown. {@description}"
  >
    for side in sides {
      // This is a short cut for the pointer. The keyboard has the form's tabs.
      <g
        role="presentation"
        class="side"
        class.here={side == here}
        data-side={side}
        on.click={on.visit(side)}
      >
        <Quarter side={side} zone={verdicts.zone(survey, side)}/>
      </g>
    }
    <g class="trunk"><circle r="12"/><circle r="7.5" cx="0.5"/><circle r="3" cx="1"/></g>
    for side in sides if verdicts.is_under_wires(survey, side) {
      <g class="wires" transform="rotate({bearing_of(side).degrees})">
        <path d="M-118-86H118M-118-81H118"/>
        <circle cx="-118" cy="-83.5" r="5"/>
        <circle cx="118" cy="-83.5" r="5"/>
        <path class="bolt" d="M-54-110l-8 11h6l-2 9 9-12h-6z"/>
      </g>
    }
  </svg>
}

view Quarter(side: Stop, zone: Zone) {
  live bearing = bearing_of(side)
  live width = caption(zone).size * 7 + 9

  <path
    class="quarter {zone.name}"
    d={quarter}
    fill={shading(zone)}
    transform="rotate({@bearing.degrees})"
  />
  <g class="caption" transform="translate({@bearing.x * 54} {@bearing.y * 54})">
    <rect x={-@width / 2} y="-8" width={@width} height="16" rx="2"/>
    <text y="4">{caption(zone)}</text>
  </g>
  <g class="compass" transform="translate({@bearing.x * 113} {@bearing.y * 113})">
    <circle r="10"/>
    <text y="4.5">{side.label.first_bytes(1)}</text>
  </g>
}

// The shadings differ in pattern and not in colour, so that they survive a photocopier. The page
// draws them once, outside any sheet, since a hidden sheet's patterns would leave the plans blank.
pub view Shadings() {
  <svg class="shadings carbon" width="0" height="0" aria-hidden="true">
    <pattern
      id="dots"
      width="9"
      height="9"
      patternUnits="userSpaceOnUse"
      patternTransform="rotate(45)"
    >
      <circle cx="4.5" cy="4.5" r="0.9"/>
    </pattern>
    <pattern id="stripes" width="7" height="7" patternUnits="userSpaceOnUse">
      <path d="M0 3.5h7"/>
    </pattern>
    <pattern
      id="crosshatch"
      width="4"
      height="4"
      patternUnits="userSpaceOnUse"
      patternTransform="rotate(45)"
    >
      <path d="M0 2h4M2 0v4"/>
    </pattern>
    <pattern id="sparks" width="16" height="18" patternUnits="userSpaceOnUse">
      <rect width="16" height="18"/>
      <path class="spark" d="M10 3l-6 7h4l-2 5 6-7h-4z"/>
    </pattern>
  </svg>
}
