// The parts of the picture that stay still: the land, and the houses on it.
import ./landscape
import ./place { Place, center, picture_height, picture_width }
import ./valley { Home }

pub const windows = "M -17 9 h 7 v 7 h -7 Z M 10 9 h 7 v 7 h -7 Z M -4 -9 h 8 v 8 h -8 Z"

pub view Land(homes: List<Home>) {
  live land = landscape.around(homes)

  <svg class="land" viewBox="0 0 {picture_width} {picture_height}" aria-hidden="true">
    <rect class="floor" width={picture_width} height={picture_height}/>
    for level, outline in @land.terraces key level {
      <path class="cliff" d={outline} transform="translate(2 7)"/>
      <path class="level-{level}" d={outline}/>
    }
    <path class="bank" d={@land.river}/>
    <path class="river" d={@land.river}/>
    <path class="ripples" d={@land.river}/>
    for i, at in @land.trees key i { <Pine at={at} size={0.8 + F64(i % 4) * 0.13}/> }
    for home in homes { <House home={home}/> }
  </svg>
}

view Pine(at: Place, size: F64) {
  <g transform="translate({at.pair()}) scale({size})">
    <ellipse class="shade" cx="4" cy="3" rx="10" ry="3.5"/>
    <path class="pine" d="M 0 -28 L 7 -15 H 4 L 11 -1 H 1.5 V 4 H -1.5 V -1 H -11 L -4 -15 H -7 Z"/>
    <path class="shade" d="M 0 -28 L 7 -15 H 4 L 11 -1 H 0 Z"/>
  </g>
}

view House(home: Home) {
  live at = place.of_home(home)

  <g style.color={home.owner.color}>
    for hook in home.hooks key hook.height {
      <path class="footpath" d="M {@at.pair()} L {place.of_point(hook).pair()}"/>
    }
    <g transform="translate({@at.pair()})">
      <ellipse class="shade" cx="5" cy="23" rx="33" ry="7"/>
      <path class="chimney" d="M 11 -14 V -29 H 18 V -9 Z"/>
      <path class="wall" d="M -22 23 V -4 L 0 -22 L 22 -4 V 23 Z"/>
      <path class="timber" d="M -22 4 V -4 L 0 -22 L 22 -4 V 4 Z"/>
      <path class="roof" d="M -29 0 L 0 -24 L 29 0"/>
      <path class="door" d="M -4.5 23 V 13 a 4.5 4.5 0 0 1 9 0 V 23 Z"/>
      <path class="window" d={windows}/>
      // The name goes on the side that's away from the hooks.
      <text class="name" y={if @at.y < center.y { -48 } else { 46 }}>
        {home.owner.label}
      </text>
    </g>
  </g>
}
