// The key to the map and the bars.

pub view Legend() {
  <dl class="legend">
    <dt><span class="sample-hook">"42"</span></dt>
    <dd>"A hook, and its height in meters."</dd>
    <dt>
      <svg viewBox="0 0 44 22" role="img" aria-label="A crossing">
        <path class="lower" d="M 8 1 L 13 4.6 M 31 17.4 L 36 21"/>
        <path class="upper" d="M 1 13 L 43 9"/>
        <circle cx="22" cy="11" r="7"/>
        <path class="drop" d="M 22 6.5 q 3.4 4 3 6 a 3 3 0 0 1 -6 0 q -0.4 -2 3 -6 Z"/>
      </svg>
    </dt>
    <dd>"A drip. Its ring is the color of the upper line."</dd>
    <dt><span class="sample-bar" role="img" aria-label="A bar"></span></dt>
    <dd>"A load can't start to dry until all above it are dry."</dd>
  </dl>
}
