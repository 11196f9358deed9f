// How the page writes times, lengths and names.
import ./valley { Hook, Line, Load, Neighbor }

// The time of day, this many minutes after noon.
pub fn clock(minutes: Int) -> Text {
  if minutes == 0 { return "noon" }
  hour = (minutes / 60 + 11) % 12 + 1
  "{hour}:{(minutes % 60).zero_pad(2)} {if minutes < 12 * 60 { "pm" } else { "am" }}"
}

pub fn duration(minutes: Int) -> Text {
  if minutes < 60 { return "{minutes} min" }
  if minutes % 60 == 0 { "{minutes / 60} h" } else { "{minutes / 60} h {minutes % 60} min" }
}

// This rounds down, so a line that's too short never looks long enough.
pub fn length(line: Line) -> Text { "{F64(line.span().squared_length()).sqrt().floor()} m" }

pub fn laundry(owner: Neighbor, load: Load) -> Text { "{owner.label}'s {load.washing.label}" }
pub fn laundry_on(line: Line) -> Text { laundry(line.owner(), line.load) }
pub fn hook(it: Hook) -> Text { "{it.owner.label}'s hook at {it.at.height} m" }

// Such as "Ada, Bruno and Cleo".
pub fn names(neighbors: [Neighbor]) -> Text { listed(neighbors.map(it => "{it.label}")) }

pub fn listed(items: [Text]) -> Text {
  last = items.last() else return ""
  if items.size == 1 { last } else { "{items[..items.size - 1].join(", ")} and {last}" }
}

expect [0, 5, 60, 135, 750].map(clock) == ["noon", "12:05 pm", "1:00 pm", "2:15 pm", "12:30 am"]
expect [45, 60, 135].map(duration) == ["45 min", "1 h", "2 h 15 min"]
expect names([:ada]) == "Ada" and names([:ada, :dov, :cleo]) == "Ada, Dov and Cleo"
