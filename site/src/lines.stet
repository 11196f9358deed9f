// The lines on the map, with their washing, their drips and any circles.
import ./clothes
import ./forecast { Fate }
import ./passes { Pass, end_of, passes, start_of }
import ./pegging
import ./place { Place }
import ./valley { Line, Neighbor }

pub view Lines(fates: List<Fate>) {
  live lines = fates.map(fate => fate.line)

  for fate in fates key fate.owner() {
    if not fate.circle.is_empty() { <path class="halo" d={pegging.rope(fate.line, [])}/> }
  }
  for fate in fates key fate.owner() { <Washing fate={fate} lines={@lines}/> }
  for fate in fates key fate.owner() { <Rope line={fate.line} lines={@lines}/> }
  for fate in fates key fate.owner() {
    for pass in passes(fate.line, @lines) key pass.other.owner() {
      if pass.meeting == :over { <Drip upper={fate} pass={pass}/> }
    }
  }
  for fate in fates key fate.owner() {
    // Each circle is marked once, by its first member.
    if fate.circle.first() == fate.owner() { <Circle members={fate.circle} lines={@lines}/> }
  }
}

view Washing(fate: Fate, lines: List<Line>) {
  live washing = fate.line.load.washing
  live pieces = pegging.pieces(fate.line, lines, clothes.width(@washing))

  <g class="washing" data-owner={fate.owner().name}>
    for order, transform in @pieces key order {
      <g transform={transform}><clothes.Piece washing={@washing} order={order}/></g>
    }
  </g>
}

view Rope(line: Line, lines: List<Line>) {
  live path = pegging.rope(line, lines)

  <path class="casing" d={@path}/>
  <path class="rope" data-owner={line.owner().name} d={@path} stroke={line.owner().color}/>
}

view Drip(upper: Fate, pass: Pass) {
  <g
    class="drip"
    class.dyed={upper.line.load.washing.dye == :red}
    data-upper={upper.owner().name}
    data-lower={pass.other.owner().name}
    transform="translate({pass.at.pair()})"
  >
    <circle class="splash" r="16"/>
    <circle class="bead" r="11" stroke={upper.owner().color}/>
    <path class="drop" d="M 0 -7 Q 5 -1 4.6 2 A 4.6 4.6 0 0 1 -4.6 2 Q -5 -1 0 -7 Z"/>
  </g>
}

view Circle(members: List<Neighbor>, lines: List<Line>) {
  live corners = crossings_among(lines.filter(line => members.has(line.owner())))
  live top = @corners.min_by(corner => corner.y.ordered_bits()) else place.center

  for i, corner in @corners key i {
    <circle class="alarm-ring" cx={corner.x} cy={corner.y} r="19"/>
  }
  <g class="circle-sign" transform="translate({@top.pair()})">
    <path d="M -68 -64 h 136 a 6 6 0 0 1 6 6 v 20 a 6 6 0 0 1 -6 6 h -59 l -9 10 l -9 -10 h -59 a 6 6 0 0 1 -6 -6 v -20 a 6 6 0 0 1 6 -6 Z"/>
    <text y="-47">"Never dries"</text>
  </g>
}

fn crossings_among(lines: [Line]) -> List<Place> {
  lines.flat_map(
    line => passes(line, lines).filter(pass => pass.meeting == :over).map(pass => pass.at)
  )
}
