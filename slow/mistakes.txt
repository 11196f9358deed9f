# Mistakes for plant.py. Each has its module, its check and its title, and then the right code and
# the wrong. The check is `prove`, or the name of a .tests file.

# The rules.

geometry | prove | Lines need only 1 m between them
- pub const clearance = 2
+ pub const clearance = 1

geometry | prove | Lines in one row touch, however far apart
-     and ranges_overlap(a.from.y, a.to.y, b.from.y, b.to.y)
+     and true

geometry | prove | Lines that never meet touch
- { :touching } else { :apart }
+ { :touching } else { :touching }

rigging | prove | A line is refused for passing under another
-   meeting(a.span(), b.span()) == :touching
+   meeting(a.span(), b.span()) is :touching | :under

rigging | prove | A refusal gives the wrong reason
- { fail Refusal.too_short }
+ { fail Refusal.same_home }

rigging | prove | A save is cut short
-     rigging.hang(line) catch _ { continue }
+     rigging.hang(line) catch _ { continue }; if at == 4 { break }

drying | prove | A load below a circle is in it
- if finds_chain(washes, other, load) and finds_chain(washes, load, other) {
+ if finds_chain(washes, other, load) {

drying | prove | Only short circles are found
-     if load == upper { return true }
+     if load == upper { return seen.size < 5 }

forecast | prove | A circle names the wrong neighbors
- .map(i => lines[i].owner())
+ .map(i => lines[i].to.owner)

forecast | prove | The first load is never highlighted
- circle = if spells[i] is none {
+ circle = if spells[i] is none and i > 0 {

forecast | prove | A stain is blamed on the home at the far end
- stains(upper, lower))?.owner()
+ stains(upper, lower))?.to.owner

valley | prove | A line carries the far home's load
- try @load_of(from.owner)
+ try @load_of(to.owner)

valley | prove | A saved line is tied to the nearest hook
- hook => hook.at.height == knots.to)
+ hook => hook.at.height >= knots.to)

tying | prove | A line that's moved takes a neighbor's load
- and target.owner == line.owner() {
+ and target.owner != line.to.owner {

tying | prove | A gesture prefers the far home's load
- if valley.line(anchor, target) is some(line) { line } else { valley.line(target, anchor) }
+ if valley.line(target, anchor) is some(line) { line } else { valley.line(anchor, target) }

saved | prove | A worse afternoon takes pegs away
-   most = max(pegs, @valleys.get(number)?.pegs else 0)
+   most = if pegs > 0 { pegs } else { @valleys.get(number)?.pegs else 0 }

# The valleys.

wilds | valleys | Neighbors in made-up valleys are more patient
- 30 + 30 * rng.below(3)
+ 45 + 30 * rng.below(3)

wilds | valleys | A few made-up valleys are drawn again
- end_of(line)) < 20.0
+ end_of(line)) < 20.1

valleys | valleys | A hook of the eighth valley moves
- [(74, 20, 47)]
+ [(75, 20, 47)]

solver | solver | The search overlooks the last home's hooks
-     .filter(from => from.owner == owner)
+     .filter(from => from.owner == owner and from.at.height != 59)

# These five got past the first page tests. They're rebuilt from the tests that were added for them.

afternoon | afternoon | The afternoon starts with washing in a basket
-   if not game.waiting.is_empty() { return }
+   if game.rigging.lines.is_empty() { return }

controls | afternoon | The afternoon starts with the rope in hand
-   hand.let_go()
+   hand.look_away()

lines | lines | A drip's ring has the lower line's color
- stroke={upper.owner().color}
+ stroke={pass.other.owner().color}

profile | profile | The side view's line slopes the wrong way
- {@left_y}{@bend} L {x_at(1.0)} {@right_y}
+ {@right_y}{@bend} L {x_at(1.0)} {@left_y}

timeline | timeline | The mark for patience is at the drying time
- style.left="{percent(minutes)}%"
+ style.left="{percent(load.minutes)}%"

# The rest of the page.

timeline | timeline | The mark for sunset is at the best time
- percent(game.valley.sunset)
+ percent(game.valley.best)

timeline | timeline | The mark for the time of day stays at noon
- percent(now)
+ percent(now - now)

lines | screen | A load below a circle is highlighted
- if not fate.circle.is_empty() { <path
+ if fate.spell is none { <path

lines | screen | Each member marks its circle
- fate.circle.first() == fate.owner()
+ fate.circle.has(fate.owner())

lines | screen | Drips from white washing are red
- washing.dye == :red}
+ washing.dye != :fast}

lines | screen | A circle's rings are on every crossing
- lines.filter(line => members.has(line.owner()))
+ lines.filter(_ => members.size > 0)

lines | screen | The lower washing is drawn over the upper
- it => -(it.spell?.finish else Int.max_value())
+ it => (it.spell?.finish else Int.max_value())

timeline | screen | A stain is blamed on its victim
- "Pink from {owner.label}"
+ "Pink from {max(owner.label, home.owner.label)}"

timeline | screen | A load that's dry at the very sunset is marked late
- class.bad={not it.is_dry_by(game.valley.sunset)}
+ class.bad={not it.is_dry_by(game.valley.sunset - 1)}

timeline | screen | The bar of a load that never dries is empty
- it.spell?.start else @last_minute
+ it.spell?.start else 0

timeline | screen | The list shows a load drying a minute early
- if now < spell.start and
+ if now + 1 < spell.start and

chain | screen | A chain frees its waiters at once
- class.freed={first.is_dry_by(minute)}
+ class.freed={first.is_dry_by(minute + 1000)}

chain | screen | A load below a circle is missing from the chains
- fates.filter(fate => fate.spell is none)
+ fates.filter(fate => not fate.circle.is_empty())

sunlight | screen | A neighbor with pink washing says nothing of it
-   if diary.looks_pink(fate, minute) { return :pink }
+   if diary.looks_pink(fate, minute - 1000) { return :pink }

diary | screen | A neighbor in a circle is never cross
-   fate.is_cross() and minute >
+   fate.spell is not none and fate.is_cross() and minute >

advice | screen | The warning names everyone who's wet
- words.names(fate.circle)
+ words.names(game.fates.filter(it => it.spell is none or it.circle == fate.circle).map(it => it.owner()))

pegs | screen | The first goal says nothing of tempers
- home.load?.patience is not none)
+ home.load?.patience == 0)

pegs | session | The goals ignore the line that's being tried
- pegs_for(game.valley, hand.fates)
+ pegs_for(game.valley, if hand.pointer is none { game.fates } else { hand.fates })

timeline | session | The list ignores the line that's being tried
- fates={hand.fates}/>
+ fates={game.fates}/>

board | session | The map ignores the line that's being tried
- valley={game.valley} fates={hand.fates}
+ valley={game.valley} fates={game.fates}

board | hand | A hook is drawn in the wrong place
- {@at.y * 100.0 / picture_height}
+ {@at.y * 100.0 / picture_height + 2.0}

board | hand | A canceled touch keeps the rope
- on.pointercancel={gestures.interrupt(event)}
+ on.pointercancel={gestures.release(event)}

gestures | hand | A click beside a hook doesn't tie the rope
- if hand.held is some(item) and
+ if hand.held is some(item) and item is :trinket(_) and

advice | hand | A hook with nowhere to go says nothing of it
- game.valley.hooks().all(hook =>
+ game.valley.hooks().is_empty() and game.valley.hooks().all(hook =>

advice | hinting | A hint takes down the wrong line
- "Try taking down {line.owner().label}'s line."
+ "Try taking down {line.to.owner.label}'s line."

game | session | Pegs go to the valley that another tab opened
- saved.keep(@number, @rigging.knots(), pegs: @pegs)
+ saved.keep(saved.last_played, @rigging.knots(), pegs: @pegs)

game | session | Lines are saved to the valley that another tab opened
-   saved.keep(@number, knots)
+   saved.keep(saved.last_played, knots)

game | session | Start over takes down the opening lines too
- restring(Rigging.of(@valley, @valley.opening))
+ restring(Rigging())

game | afternoon | Undo leaves the afternoon playing
- fn go_back_to(knots: List<Knots>) {
+ fn go_back_to(knots: List<Knots>) { if afternoon.minute is not none { saved.keep(@number, knots); return }

afternoon | saved | Pegs are earned before sunset
-   @minute = time.clamp(0, game.valley.sunset)
+   @minute = time.clamp(0, game.valley.sunset); game.award_pegs()

afternoon | afternoon | Going on after a pause starts again at noon
- var exact = F64(@minute else 0)
+ var exact = 0.0

valleys | atlas | The last valley leads on to the first
- else { number + 1 })
+ else { number % 999 + 1 })

atlas | atlas | A made-up valley shows the pegs of the one being played
-         <pegs.Row pegs={saved.pegs_in(number)}/>
+         <pegs.Row pegs={saved.pegs_in(game.number)}/>

game | session | Any save in another tab starts this one afresh
-   if Set.of(@rigging.knots()) != @known_lines { start_afresh() }
+   start_afresh()

game | session | A tab takes its own lines for another tab's
-   @known_lines = Set.of(knots)
+   _ = knots

gestures | hand | A stray finger that lifts takes the aim away
-   if can_aim(event) { hand.look_away() }
+   if event.id >= 0 { hand.look_away() }

gestures | hand | A short drag is taken for a tap
- const tap_wobble = 12.0
+ const tap_wobble = 30.0

saved | saved | An earlier version's pegs are left behind
- (:unsent, @old_slot.value)
+ (:unsent, Saved { last_played: @old_slot.value.last_played })

afternoon | afternoon | A hint stays on the map all afternoon
-   game.end_hint()
+   if @is_over { game.end_hint() }

saved | saved | A tab that never chose a valley doesn't remember it
-   @tab_slot.set(game.number)
+   if game.number > 1 { @tab_slot.set(game.number) }

saved | damage | A tab that missed the damage saves over what's left
-     @remains.read_again()
+     if @is_empty { @remains.read_again() }

saved | damage | An earlier version's damaged save is announced for ever
- (@slot.is_empty and @old_slot.is_damaged)
+ (@slot.is_empty and @old_slot.is_damaged) or @old_slot.is_damaged

salvage | prove | An entry with another valley's number takes its pegs away
- pegs: max(a.pegs, b.pegs)
+ pegs: b.pegs

forecast | prove | A load waits forever for one that dries
- fates.filter(upper => upper.spell is none and
+ fates.filter(upper => lower.spell is none and

board | screen | A tied hook has the color of the line's owner
- {hook.owner.color}
+ {(@holder else hook.owner).color}

times | times | A phone's times ignore the line that's being tried
- hand.fates.first_where(it => it.owner() == owner)
+ hand.fates.first_where(it => it.owner() == owner and game.fates.has(it))

# The fair.

geometry | prove | A bend goes on growing past the middle
- min(steps, parts - steps)
+ min(steps, parts)

valley | prove | A saved line loses its balloon
- ?.holding(knots.trinket)
+ ?.holding(none)

rigging | prove | One balloon too many can be hung
-   if not @can_spare(line) { fail Refusal.none_to_spare }
+   if @offers.is_empty() and not @can_spare(line) { fail Refusal.none_to_spare }

rigging | prove | Taking a balloon off is never refused
-   if first_touch(after) is some((a, b)) {
+   if shift.to is not none and first_touch(after) is some((a, b)) {

tying | prove | A line that's restrung loses its balloon
- joined.holding(rigging.line_of(joined.owner())?.trinket)
+ joined.holding(joined.trinket)

hints | hints | A hint hangs a line that then has to come down
- missing.filter(line => not has_to_wait(line, missing))
+ missing.filter(line => not has_to_wait(line, []))

side_view | bending | The side view ignores the line that a balloon would leave
-   shift.outcome(game.rigging.lines)
+   var half = copy shift; half.from = none; half.outcome(game.rigging.lines)

aiming | hand | A balloon that's dropped anywhere below the map comes off
- and event.y <= event.height
+ and event.height > 0.0

signs | signs | A sign only keeps a hook's middle clear
- const hook_radius = 48.0
+ const hook_radius = 10.0

atlas | atlas | The fair's valleys are listed with those that are made up
- number => WildNumber.of(number) is not none
+ number => number >= valleys.first_wild

# Putting a line back.

last_lines | prove | Put back offers a load's first line, and not its last
- { @by_owner[line.owner()] = line }
+ { _ = @by_owner.get_or_insert(line.owner(), line) }

last_lines | prove | Put back forgets the balloon
- @by_owner[line.owner()] = line }
+ @by_owner[line.owner()] = line.holding(none) }

game | last_lines | Put back reaches into another valley
-   @last_lines = LastLines()
+   if @number == 0 { @last_lines = LastLines() }

game | session | Put back outlasts another tab's change
- != @known_lines { start_afresh() }
+ != @known_lines { kept = copy @last_lines; start_afresh(); @last_lines = kept }

timeline | last_lines | Put back names the far hook first
- {line.from.at.height}–{line.to.at.height}
+ {line.to.at.height}–{line.from.at.height}

timeline | last_lines | A refusal of Put back shows in every row that offers one
- and refused == line {
+ and refused.load.length + line.load.length > 0 {

# Taps, swipes and keys.

stillness | taps | A press that moves the focus changes the page before its click
- { @preview_at_press = @preview }
+ { @preview_at_press = none }

afternoon | taps | The afternoon goes on under a finger
- pace = if stillness.is_page_still {
+ pace = if stillness.is_page_still and @is_over {

gestures | scrolling | A scroll lets go of the rope
-   if @is_dragging { hand.let_go() } else { forget_press() }
+   hand.let_go()

stall | scrolling | A swipe that starts on Take it off tries that
- if gestures.can_aim(event) { hand.aim_at(:stall) }
+ hand.aim_at(:stall)

aiming | aiming | A hook claims a stone that's just off it
- <= box.width / 2.0
+ <= box.width

aiming | aiming | A balloon jumps to a rope from 4.6 m
- const reach = 42.0
+ const reach = 46.0

aiming | profile | The side view ignores the rope that's pointed at
- const pointing_reach = 16.0
+ const pointing_reach = 0.0

hand | hand | A drag that's refused doesn't say why
-   if @aim is some(target) { tie_to(target) }
+   if @aim is some(target) { tie_to(target) }; @complaint = none

hand | last_lines | A refusal of Put back drops the rope
- pub fn put_back(line: Line) {
+ pub fn put_back(line: Line) { let_go()

board | signs | A phone draws its signs and balloons no larger
- {place.phone_scale}
+ {place.phone_scale / 1.45}
