// What the screen shows, and what each key does.
import unicode
import extra/fuzzy
import extra/term_ui as ui
import extra/tui { Frame, Style }
import ./app { App, Change, changes_kept }
import ./rack { Device, Policy }

const muted = Style { dim: true }
const good = Style { color: :green }
const caution = Style { color: :yellow }
const alarm = Style { color: :red, bold: true }
const matched = Style { color: :cyan, bold: true, underline: true }

// On a screen with fewer rows than this, the table gets the room of the latest changes.
const rows_for_changes = 20

// The blank cells on each side of the screen.
const side_margin = 1

// On a screen that's narrower than this, the names keep their width and the rest is cut short.
const least_screen_width = 66

// Only the end of a longer search is shown, to leave room for what it found.
const columns_for_search = 32

// `reserved` is how much of the screen's width a name has to leave for that column and its gap.
table Column | title: Str | width: ui.Length | align: ui.Align | reserved: Int {
  priority   | "#"        | :fit             | :right          | 2
  device     | "Device"   | :fit             | :left           | 1
  draw       | " Draw"    | :fit             | :right          | 6
  limit      | "Limit"    | :fit             | :right          | 6
  minimum    | "  Min"    | :fit             | :right          | 6
  maximum    | "  Max"    | :fit             | :right          | 6
  step       | "Step"     | :fit             | :right          | 5
  state      | "State"    | :fixed(10)       | :left           | 11
  meter      | ""         | :fill            | :left           | 10
}

// This runs again after every key or timer, so it changes the state only in response to one.
pub fn show(edit app: App, title: Str) {
  ui.with_size((columns, rows) => ui.column(padding: (side_margin, 0), () => {
    title_row(title, app.rack.policy)
    status_row(app)

    // Each line has rows of its own, so that a long one can't hide the rest.
    for line in app.warning.lines() + app.order_warning.lines() {
      ui.column(height: :at_most(2), () => ui.text(line, style: alarm))
    }

    ui.separator()
    device_table(edit app, columns)
    ui.separator()
    if rows >= rows_for_changes { latest_changes(app.changes) }
    bottom_line(app)
  }))

  ui.intercept_keys(event => handle_key(edit app, event))
}

// Returns false for a key that's left to the table. Some terminals don't send Shift with an arrow,
// so Ctrl-U and Ctrl-D do the same.
fn handle_key(edit app: App, event: tui.Event) -> Bool {
  match event {
    :key(:up, :shift) | :key(:char('u'), :ctrl) => app.move_selected(:up)
    :key(:down, :shift) | :key(:char('d'), :ctrl) => app.move_selected(:down)
    :key(:char('q'), :ctrl) => ui.quit()
    :key(:char(char), :plain) => app.search("{app.query}{char}")
    :paste(text) => app.search(app.query + text.trim())
    :key(:backspace, _) => app.search(without_last_char(app.query))
    :key(:tab, :plain) => app.next_match()
    :key(:enter | :escape, _) => app.end_search()
    else => return false
  }

  true
}

fn without_last_char(take text: Text) -> Text {
  _ = text.pop()
  text
}

// If the row is too narrow, both parts are cut short, unless the title comes first. It does when
// rebalancing, since its end then says whether the rack is reordered.
fn title_row(title: Str, policy: Policy) {
  settings = "step {policy.step} W, release margin {policy.margin} W"
  settings_width: ui.Length = if policy.rebalances { :fill } else { :auto }
  ui.row(gap: 2, () => {
    ui.label(title, style: Style { bold: true })
    if settings_width is :auto { ui.spacer() }
    ui.label(settings, style: muted, align: :right, width: settings_width)
  })
}

// A status that has a name in it wraps, since the name mustn't be cut short.
data Status { text: Text, style: Style, wraps: Bool = false }

fn status_row(app: App) {
  Status { text, style, wraps } = rack_status(app)
  total = if app.decision is none { "?" } else { "{app.rack.total()}" }
  ui.row(gap: 2, () => {
    ui.label("{total} of {app.rack.policy.cap} W", style: Style { ..style, bold: true })
    if wraps {
      ui.column(width: :fill, () => ui.text(text, style: style))
    } else {
      ui.label(text, style: style)
    }
  })
}

fn rack_status(app: App) -> Status {
  decision = app.decision else return Status { text: "waiting for a reading", style: muted }
  headroom = app.rack.headroom()
  match decision {
    :exhausted => Status {
      text: "OVER by {-headroom} W, and nothing is left to throttle",
      style: alarm,
    }
    :throttle(_) => Status { text: "OVER by {-headroom} W, throttling", style: alarm }
    :make_room(_, waiting) => Status {
      text: "{headroom} W spare, making room for {waiting}",
      style: caution,
      wraps: true,
    }
    :stall(waiting) => Status {
      text: "{headroom} W spare, {waiting} waits: devices report over their limits",
      style: caution,
      wraps: true,
    }
    :release(_) => Status { text: "{headroom} W spare, releasing", style: good }
    :hold if app.rack.devices.any(device => device.is_throttled()) => {
      Status { text: "{headroom} W spare, holding", style: caution }
    }
    :hold => Status { text: "{headroom} W spare", style: good }
  }
}

fn device_table(edit app: App, screen_width: Size) {
  has_steps = app.rack.devices.any(device => device.own_step is not none)
  shown = Column.all.filter(column => has_steps or column is not :step)

  // A longer name wraps. If it were cut short, it might look the same as another.
  reserved = 2 * side_margin + shown.sum(column => column.reserved)
  name_width = max(screen_width, least_screen_width) - reserved
  columns = shown.map(column => {
    width = if column is :device { ui.Length.at_most(name_width) } else { column.width }
    ui.TableColumn { title: column.title, width, align: column.align }
  })

  count = app.rack.devices.size
  selected = ui.table_list("devices", columns, count, app.selected, (row, column) => {
    cell(app, row, shown[column])
  })

  if selected != app.selected { app.select(selected) }
}

fn cell(app: App, row: Size, column: Column) {
  device = app.rack.devices[row]
  (state, style) = device_state(device)
  match column {
    :priority => ui.label("{row + 1}", align: :right)
    :device => ui.styled_text(highlighted_name(device.name, app.query))
    :draw => ui.label(if app.decision is none { "?" } else { "{device.draw}" }, align: :right)
    :limit => ui.label("{device.limit}", style: style, align: :right)
    :minimum => ui.label("{device.minimum}", align: :right)
    :maximum => ui.label("{device.maximum}", align: :right)
    :step => ui.label("{device.step(app.rack.policy)}", align: :right)
    :state => ui.label(state, style: style)
    :meter => ui.canvas(height: :fixed(1), (edit frame) => draw_meter(edit frame, device, style))
  }
}

// A range of one byte is enough, since a character takes the style of its first.
fn highlighted_name(name: Str, query: Str) -> List<tui.Run> {
  offsets = fuzzy.query(query).match_offsets(name)
  tui.styled_runs(name, offsets.map(at => tui.StyledRange {
    start: at,
    end: at + 1,
    style: matched,
  }))
}

fn device_state(device: Device) -> (Str, Style) {
  if not device.is_throttled() { return ("", Style {}) }
  if device.limit == device.minimum { return ("at minimum", Style { color: :red }) }
  ("throttled", caution)
}

// The whole width stands for the device's maximum. It shows the draw, then the rest of the limit,
// and then what has been taken away.
fn draw_meter(edit frame: Frame, device: Device, style: Style) {
  for column in 0..frame.columns {
    watts = device.maximum * column / frame.columns
    if watts < device.draw {
      frame.put(column, 0, "■", if device.is_throttled() { style } else { good })
    } else {
      is_taken_away = device.is_throttled() and watts >= device.limit
      frame.put(column, 0, if is_taken_away { "×" } else { "·" }, muted)
    }
  }
}

fn latest_changes(changes: [Change]) {
  ui.column(height: :fixed(changes_kept), () => {
    for age, change in changes {
      verb = if change.to < change.from { "▼ throttled" } else { "▲ released " }
      ui.label(
        "{verb} {change.name} from {change.from} to {change.to} W",
        style: if age == 0 { Style {} } else { muted },
      )
    }
  })
}

fn bottom_line(app: App) {
  if app.query.is_empty() {
    help = "Type a name to jump   ↑↓ select   Shift-↑↓ or ^U ^D change priority   ^Q quit"
    return ui.label(help, style: muted)
  }

  ui.row(gap: 3, () => {
    ui.label("Find: {unicode.truncate_start(app.query, columns_for_search)}", style: Style {
      bold: true,
    })

    if app.matches.find(app.selected) is some(rank) {
      ui.label("{rank + 1} of {app.matches.size}")
      ui.label("Tab next   Shift-↑↓ change priority   Esc clear", style: muted)
    } else {
      ui.label("no device matches", style: alarm)
      ui.label("Esc clear", style: muted)
    }
  })
}
