// What the operator is looking at, and what they can do to it. This module knows nothing about the
// screen.
import extra/fuzzy
import ./rack { Decision, Rack, Watts }
import ./reading { Reading, is_clean, watts_of }
import ./reading_warning { warning_lines }

pub const changes_kept = 3

// How many bytes longer than the longest name a search may be, for slips and spaces.
const search_slack = 100

// A limit that the arbiter has moved.
pub data Change { name: Text, from: Watts, to: Watts }

pub type App {
  pub readonly rack: Rack,
  // The position of the selected device.
  pub readonly selected: Size = 0,
  // The fragment of a name that's being typed.
  pub readonly query: Text = "",
  // The positions of the devices that match it, with the best first.
  pub readonly matches: List<Size> = [],
  // How many times the operator has changed the order.
  pub readonly moves: Int = 0,
  // This is none until there's a reading.
  pub readonly decision: Decision? = none,
  // The latest changes, with the newest first.
  pub readonly changes: List<Change> = [],
  // What's wrong with the readings, if anything, with a line for each thing.
  pub warning: Text = "",
  // Why a move hasn't been saved, if it should have been. A good reading doesn't clear this.
  pub order_warning: Text = "",
}
  claim @selected < @rack.devices.size
  // Each frame works through the search, so a huge one would hold up the decisions.
  claim any device in @rack.devices { @query.size <= device.name.size + search_slack }
  // Only saved limits, a reading or a move change the rack. Searching and selecting never do.
  claim every pub method except [resume, take_reading, move_selected] { @rack == old @rack }
  claim every pub method except [move_selected] { @moves == old @moves }

pub fn App.new(take rack: Rack) -> App {
  require not rack.devices.is_empty()

  App { rack }
}

// Carries on from the limits that a new folder holds.
pub fn App.resume(edit self, limits: [Watts?]) {
  require limits.size == @rack.devices.size

  claim @rack.has_resumed(limits, old @rack)
  claim self == App { ..old self, rack: @rack }

  @rack.resume(limits)
}

// The rack after one decision on this reading, and that decision.
spec fn arbitrated(rack: Rack, reading: Reading) -> (Rack, Decision) {
  var next = rack
  decision = next.arbitrate(reading)
  (next, decision)
}

// The operator is at the same device, and has the same search in progress.
pub spec fn is_same_place(a: App, b: App) -> Bool {
  a.selected == b.selected and a.query == b.query and a.matches == b.matches
}

// Each device counts as drawing what it reported, or else the limit that it had before. Those
// draws, and the watts of every server that isn't in the rack, have had exactly one decision.
pub spec fn App.has_decided_on(self, reading: Reading, before: Rack) -> Bool {
  @rack.devices.size == reading.reports.size == before.devices.size
    and every at in 0..reading.reports.size {
      @rack.devices[at].draw == (reading.reports[at] else before.devices[at].limit)
    }
    and @rack.unlisted_watts == watts_of(reading.unlisted)
    and @decision is some(made)
    and (@rack, made) == arbitrated(before, reading)
}

// Makes a reading's decision, and warns of whatever is wrong with it.
pub fn App.take_reading(edit self, reading: Reading) {
  require reading.reports.size == @rack.devices.size

  // A reading gets exactly one decision, and doesn't disturb the operator.
  claim @has_decided_on(reading, old @rack)
  claim is_same_place(self, old self)
  claim if reading.holds_back() {
    every at, device in @rack.devices { device.limit <= (old @rack).devices[at].limit }
  }

  claim @warning.is_empty() == is_clean(reading)

  @warning = warning_lines(reading, @rack).join("\n")
  limits = @rack.devices.map(device => device.limit)
  decision = @rack.arbitrate(reading)
  @decision = decision
  if decision is :throttle(at) | :make_room(at, _) | :release(at) {
    device = @rack.devices[at]
    @changes.insert(0, Change { name: device.name, from: limits[at], to: device.limit })
    @changes.truncate(changes_kept)
  }
}

pub fn App.add_warning(edit self, line: Str) {
  if not @warning.is_empty() { @warning.add("\n") }
  @warning.add(line)
}

pub fn App.select(edit self, position: Size) {
  claim @selected == position and @query.is_empty() and @matches.is_empty()

  @jump_to(position)
  @end_search()
}

fn App.jump_to(edit self, position: Size) {
  require position < @rack.devices.size

  @selected = position
}

// Jumps to the device that best matches the query. If none does, the selection stays where it is.
pub fn App.search(edit self, typed: Str) {
  // Any name can be typed in full.
  claim every device in @rack.devices {
    if typed.size <= device.name.size + search_slack { @query == typed }
  }

  longest = @rack.devices.max_by(device => device.name.size) else panic("a rack has a device")
  query = typed.first_bytes(longest.name.size + search_slack)
  @matches = if query.is_empty() { [] } else { matching_positions(@rack, query) }
  @query = query
  if @matches.first() is some(best) { @jump_to(best) }
}

fn matching_positions(rack: Rack, query: Str) -> List<Size> {
  names = rack.devices.map(device => device.name)
  pattern = fuzzy.query(query)
  var positions = pattern.best_match_indexes(names, names.size)

  // Spaces and accents are ignored, so by themselves they'd match any name, even an empty one.
  if pattern.score("") is not none { positions.retain(position => names[position] == query) }

  // A whole name comes first. By score alone, "gpu1" could lose to "gpu-1".
  positions.sort_by(position => names[position] != query)
  positions
}

// Jumps to the next best match, or from the last back to the best.
pub fn App.next_match(edit self) {
  if @matches.find(@selected) is some(rank) { @jump_to(@matches[(rank + 1) % @matches.size]) }
}

pub fn App.end_search(edit self) {
  @query.clear()
  @matches.clear()
}

pub fn App.has_failed_search(self) -> Bool { not @query.is_empty() and @matches.is_empty() }

pub type Direction = up | down

// Moves the selected device one place in the order of priority, unless it's at that end already.
// After a name that matches nothing, the selected device isn't the one that was meant, so it stays.
pub fn App.move_selected(edit self, direction: Direction) {
  // The selection follows the device, so pressing the key again moves the same one.
  claim @rack.devices[@selected] == (old @rack).devices[old @selected]
  claim @selected == match direction {
    _ if not (old @query).is_empty() and (old @matches).is_empty() => old @selected
    :up => max(old @selected - 1, 0)
    :down => min(old @selected + 1, @rack.devices.size - 1)
  }

  // It trades places with its neighbor, and no limit changes.
  claim @rack.policy == (old @rack).policy and @rack.devices.size == (old @rack).devices.size
  claim @rack.unlisted_watts == (old @rack).unlisted_watts
  claim @rack.devices[old @selected] == (old @rack).devices[@selected]
  claim every at in 0..@rack.devices.size {
    if at != @selected and at != old @selected { @rack.devices[at] == (old @rack).devices[at] }
  }

  // No move goes uncounted, since the count says whether there's an order to save.
  claim @moves == old @moves + if @selected == old @selected { 0 } else { 1 }

  // A move ends the search, whose positions would otherwise point to the wrong devices.
  claim @matches.is_empty()

  if @has_failed_search() { return }
  @end_search()
  match direction {
    :up => if @selected > 0 {
      @rack.swap_with_next(@selected - 1)
      @selected -= 1
      @moves += 1
    }
    :down => if @selected + 1 < @rack.devices.size {
      @rack.swap_with_next(@selected)
      @selected += 1
      @moves += 1
    }
  }
}
