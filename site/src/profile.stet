// One line seen from the side, which shows why it's above or below each line that crosses it.
import ./passes { Pass, height_at, passes }
import ./trinkets
import ./valley { Hook, Line, Trinket }
import ./words

const width = 480.0
const height = 140.0
const margin = 44.0

// The heights that are at the bottom and the top of the drawing.
data Heights { low: F64, high: F64 }

fn Heights.y(self, meters: F64) -> F64 {
  (112.0 - (meters - @low) / (@high - @low) * 84.0).round_to(1)
}

fn x_at(along: F64) -> F64 { (margin + along * (width - 2.0 * margin)).round_to(1) }

fn heights_for(line: Line, crossings: [Pass]) -> Heights {
  all = [F64(line.from.at.height), height_at(line, 1, 2), F64(line.to.at.height)]
    + crossings.map(pass => pass.other_height)
  Heights { low: (all.min() else 0.0) - 1.0, high: (all.max() else 0.0) + 1.0 }
}

pub view Profile(line: Line, lines: List<Line>) {
  live crossings = passes(line, lines)
  live heights = heights_for(line, @crossings)

  // The hook that's on the left of the map is on the left here too.
  live is_flipped = line.from.at.x > line.to.at.x
  live ends = if @is_flipped { (line.to, line.from) } else { (line.from, line.to) }
  live left_y = @heights.y(F64(@ends.0.at.height))
  live right_y = @heights.y(F64(@ends.1.at.height))
  live middle_y = @heights.y(height_at(line, 1, 2))
  live bend = if line.trinket is none { "" } else { " L {x_at(0.5)} {@middle_y}" }

  <figure class="profile">
    <figcaption>
      "{line.owner().label}'s line from the side, {words.length(line)} long{describe_bend(line)}"
    </figcaption>
    <svg viewBox="0 0 {width} {height}" role="img" aria-label={describe(@crossings)}>
      <rect class="sky" width={width} height={height} rx="8"/>
      <Cliff y={@left_y} hook={@ends.0} is_right={false}/>
      <Cliff y={@right_y} hook={@ends.1} is_right/>
      <path
        class="cord"
        d="M {x_at(0.0)} {@left_y}{@bend} L {x_at(1.0)} {@right_y}"
        stroke={line.owner().color}
      />
      if line.trinket is some(trinket) { <Bend trinket={trinket} y={@middle_y}/> }
      for pass in @crossings key pass.other.owner() {
        <Other
          pass={pass}
          x={x_at(if @is_flipped { 1.0 - pass.along } else { pass.along })}
          heights={@heights}
        />
      }
    </svg>
  </figure>
}

view Cliff(y: F64, hook: Hook, is_right: Bool) {
  <path
    class="rock"
    transform={if is_right { "translate({width} 0) scale(-1 1)" } else { "translate(0 0)" }}
    d="M 0 {y - 8.0} L 16 {y - 2.0} L {margin} {y} L {margin + 3.0} {(y + height) / 2.0} L {margin + 16.0} {height} H 8 Q 0 {height} 0 {height - 8.0} Z"
  />
  <text class="end" x={if is_right { width - 23.0 } else { 23.0 }} y={y + 14.0}>
    "{hook.at.height} m"
  </text>
}

view Bend(trinket: Trinket, y: F64) {
  <g transform="translate({x_at(0.5)} {y - F64(trinket.lift) * 1.4}) scale(0.6)">
    <trinkets.Body trinket={trinket}/>
  </g>
}

// Another line is seen end on, as a dot, with drips between the two.
view Other(pass: Pass, x: F64, heights: Heights) {
  live y = heights.y(pass.other_height)
  live own_y = heights.y(pass.height)

  <g class="other {pass.meeting.name}" style.color={pass.other.owner().color}>
    <path class="fall" d="M {x} {min(@y, @own_y)} V {max(@y, @own_y)}"/>
    <circle cx={x} cy={@y} r="9"/>
    <text class="meters" x={x} y={@y}>{pass.other_height.to_fixed(0)}</text>
    <text x={x} y={if pass.meeting == :over { @y + 19.0 } else { @y - 18.0 }}>
      {pass.other.owner().label}
    </text>
  </g>
}

fn describe_bend(line: Line) -> Text {
  trinket = line.trinket else return ""
  ", with a {trinket.name} at {height_at(line, 1, 2)} m"
}

fn describe(crossings: [Pass]) -> Text {
  if crossings.is_empty() { return "It crosses no other line." }
  "It passes {words.listed(crossings.map(describe_pass))}."
}

fn describe_pass(pass: Pass) -> Text {
  gap = (pass.height - pass.other_height).abs().to_fixed(0)
  match pass.meeting {
    :over => "{gap} m over {pass.other.owner().label}'s"
    :under => "{gap} m under {pass.other.owner().label}'s"
    else => "too near {pass.other.owner().label}'s"
  }
}
