// What the time of day does to the picture: the shadows, the dusk, and the neighbors' remarks.
import ./diary
import ./forecast { Fate }
import ./place { Place }
import ./scenery
import ./valley { Home, Hook }

// A high line's shadow falls further from it than a low one's. `progress` is 0 at noon and 1 at
// sunset, when the shadows stretch to the east.
pub view Shadows(fates: List<Fate>, progress: F64) {
  for fate in fates key fate.owner() {
    <path
      class="shadow"
      d="M {shadow_of(fate.line.from, progress).pair()} L {shadow_of(fate.line.to, progress).pair()}"
    />
  }
}

fn shadow_of(hook: Hook, progress: F64) -> Place {
  place.of_point(hook.at) + Place { x: 0.2 + 1.6 * progress, y: 1.1 } * F64(hook.at.height)
}

pub view Dusk(progress: F64) {
  <div class="dusk" style.opacity={progress.powi(3).round_to(2)}></div>
}

// The lamps are drawn over the dusk, so that it doesn't dim them.
pub view Lamps(homes: List<Home>) {
  for home in homes {
    <path class="lamp" d={scenery.windows} transform="translate({place.of_home(home).pair()})"/>
  }
}

pub view Remarks(homes: List<Home>, fates: List<Fate>, minute: Int) {
  for home in homes {
    fate = fates.first_where(it => it.owner() == home.owner) else continue
    if remark(fate, minute) is some(it) { <Bubble home={home} remark={it} key={it}/> }
  }
}

table Remark | text: Str {
  cross      | "Hmph!"
  pink       | "Pink!"
  dry        | "Dry!"
}

fn remark(fate: Fate, minute: Int) -> Remark? {
  if diary.looks_cross(fate, minute) { return :cross }
  if diary.looks_pink(fate, minute) { return :pink }
  if fate.is_dry_by(minute) { :dry } else { none }
}

view Bubble(home: Home, remark: Remark) {
  <g transform="translate({place.beside(home).pair()})">
    <g class="bubble {remark.name}" data-owner={home.owner.name}>
      <rect x="-31" y="-20" width="62" height="30" rx="15"/>
      <text y="-5">{remark.text}</text>
    </g>
  </g>
}
