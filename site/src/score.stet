// An afternoon earns up to three clothes pegs, and each needs the one before it.
import ./forecast { Fate }
import ./valley { Valley }

pub type Pegs = Int where 0 <= it <= 3

pub fn pegs_for(valley: Valley, fates: [Fate]) -> Pegs {
  // The first is for hanging every load, with each dry by sunset and nobody dripped on too long.
  claim (result >= 1)
    == (is_all_hung(valley, fates) and every fate in fates {
      fate.spell is some(spell)
        and spell.finish <= valley.sunset
        and if fate.line.load.patience is some(patience) { spell.start <= patience }
    })

  // The second is for keeping the whites white, and the third for the best time.
  claim (result >= 2) == (result >= 1 and every fate in fates { fate.stained_by is none })
  claim (result == 3)
    == (result >= 2
      and every fate in fates { fate.spell is some(spell) and spell.finish <= valley.best })

  if not is_all_hung(valley, fates) { return 0 }
  if fates.any(fate => fate.is_cross() or not fate.is_dry_by(valley.sunset)) { return 0 }
  if fates.any(fate => fate.stained_by is not none) { return 1 }
  if fates.all(fate => fate.is_dry_by(valley.best)) { 3 } else { 2 }
}

fn is_all_hung(valley: Valley, fates: [Fate]) -> Bool {
  claim result == every home in valley.homes {
    home.load is none or any fate in fates { fate.line.from.owner == home.owner }
  }

  valley.homes.all(home => home.load is none or fates.any(fate => fate.owner() == home.owner))
}
