// The lines on the map, with their washing, their drips and any circles.
import ./clothes
import ./diary
import ./forecast { Fate }
import ./passes { Pass, crossings_among, passes }
import ./pegging
import ./signs { Sign }
import ./trinkets
import ./valley { Line, Neighbor, Valley }

// `minute` is the time of day, which is noon until the afternoon starts.
pub view Lines(valley: Valley, fates: List<Fate>, minute: Int) {
  live lines = fates.map(fate => fate.line)
  live tied = trinkets.placed(@lines, valley.hooks())

  for fate in fates key fate.owner() {
    if not fate.circle.is_empty() { <path class="halo" d={pegging.rope(fate.line, [])}/> }
  }

  // A load dries later than any that's above it, so this draws the upper washing over the lower.
  for fate in fates.sorted_by(it => -(it.spell?.finish else Int.max_value())) key fate.owner() {
    <Washing
      line={fate.line}
      lines={@lines}
      is_dry={fate.is_dry_by(minute)}
      is_pink={diary.looks_pink(fate, minute)}
    />
  }
  for fate in fates key fate.owner() { <Rope line={fate.line} lines={@lines}/> }
  for it in @tied key it.line.owner() { <trinkets.OnLine tied={it}/> }
  for fate in fates key fate.owner() {
    if not fate.is_dry_by(minute) { <Drips upper={fate.line} lines={@lines}/> }
  }
  for fate in fates key fate.owner() {
    // Each circle is marked once, by its first member.
    if fate.circle.first() == fate.owner() { <Circle members={fate.circle} lines={@lines}/> }
  }
  for sign in signs.placed(valley, fates) { <NeverDries sign={sign}/> }
}

view Washing(line: Line, lines: List<Line>, is_dry: Bool, is_pink: Bool) {
  live washing = line.load.washing
  live pieces = pegging.pieces(line, lines, clothes.width(@washing))

  <g class="washing" data-owner={line.owner().name}>
    for order, transform in @pieces key order {
      <g transform={transform}>
        <clothes.Piece washing={@washing} order={order} is_dry={is_dry} is_pink={is_pink}/>
      </g>
    }
  </g>
}

view Rope(line: Line, lines: List<Line>) {
  live path = pegging.rope(line, lines)

  <path class="casing" d={@path}/>
  <path class="rope" data-owner={line.owner().name} d={@path} stroke={line.owner().color}/>
}

view Drips(upper: Line, lines: List<Line>) {
  for pass in passes(upper, lines) key pass.other.owner() {
    if pass.meeting == :over { <Drip upper={upper} pass={pass}/> }
  }
}

view Drip(upper: Line, pass: Pass) {
  <g
    class="drip"
    class.dyed={upper.load.washing.dye == :red}
    data-upper={upper.owner().name}
    data-lower={pass.other.owner().name}
    transform="translate({pass.at.pair()})"
  >
    <circle class="splash" r="16"/>
    <circle class="bead" r="11" stroke={upper.owner().color}/>
    <path class="drop" d="M 0 -7 Q 5 -1 4.6 2 A 4.6 4.6 0 0 1 -4.6 2 Q -5 -1 0 -7 Z"/>
  </g>
}

view Circle(members: List<Neighbor>, lines: List<Line>) {
  live corners = crossings_among(lines.filter(line => members.has(line.owner())))

  for i, corner in @corners key i {
    <circle class="alarm-ring" cx={corner.x} cy={corner.y} r="19"/>
  }
}

view NeverDries(sign: Sign) {
  <g class="circle-sign" transform="translate({sign.points_at.pair()})">
    <path
      transform={if sign.is_below { "scale(1 -1)" } else { "scale(1 1)" }}
      d="M {sign.lean - 68.0} -64 h 136 a 6 6 0 0 1 6 6 v 20 a 6 6 0 0 1 -6 6 H 9 l -9 10 l -9 -10 H {sign.lean - 68.0} a 6 6 0 0 1 -6 -6 v -20 a 6 6 0 0 1 6 -6 Z"
    />
    <text x={sign.lean} y={if sign.is_below { 49 } else { -47 }}>
      "Never dries"
    </text>
  </g>
}
