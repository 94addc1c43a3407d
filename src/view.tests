// A Session runs the view with no terminal.
import ./samples { limits, names, rack_of, rack_with_steps, reading_of }
import ./watt_lines

const up = "\x1b[A"
const down = "\x1b[B"
const shift_up = "\x1b[1;2A"
const shift_down = "\x1b[1;2B"

fn lab() -> App { App.new(rack_of(["storage", "gpu1", "gpu7"])) }

fn render(edit session: ui.Session, edit app: App) -> Frame {
  session.render((edit provider) => with ui.View = edit provider { show(edit app, "Lab") })
}

// Returns the screen after these keys are typed, with each run of spaces as one.
fn screen(edit app: App, keys: Str = "", size: (Int, Int) = (80, 24)) -> Text {
  var session = ui.Session.new(size)
  session.send_keys(keys, uses_alt: false)
  render(edit session, edit app)
    .text()
    .lines()
    .map(line => line.words().list().join(" "))
    .join("\n")
}

test "no draw is shown before the first reading" {
  var app = lab()
  shown = screen(edit app)
  expect shown.contains("? of 1000 W waiting for a reading")
  expect shown.contains("1 storage ? 400 100 400")
  expect shown.contains("step 50 W, release margin 100 W")
  expect shown.contains("# Device Draw Limit Min Max State")
}

test "a Step column has each device's step, if any has its own, even one that's the rack's" {
  step: rack.Watts = each(50, 80)
  var app = App.new(rack_with_steps([("storage", none), ("gpu7", step)]))
  shown = screen(edit app)
  expect shown.contains("# Device Draw Limit Min Max Step State")
  expect shown.contains("1 storage ? 400 100 400 50 ")
  expect shown.contains("2 gpu7 ? 400 100 400 {step} ")
  expect shown.contains("step 50 W, release margin 100 W")
}

test "the screen follows the rack over its cap and back" {
  var app = lab()
  app.take_reading(reading_of([400, 390, 380]))
  over = screen(edit app)
  expect over.contains("1170 of 1000 W OVER by 170 W, throttling")
  expect over.contains("3 gpu7 380 350 100 400 throttled")
  expect over.contains("throttled gpu7 from 400 to 350 W")

  app.take_reading(reading_of([300, 300, 350]))
  expect screen(edit app).contains("950 of 1000 W 50 W spare, holding")

  app.take_reading(reading_of([100, 100, 350]))
  back = screen(edit app)
  expect back.contains("450 W spare, releasing")
    and back.contains("released gpu7 from 350 to 400 W")
}

test "the latest changes come newest first, and give way to the table on a short screen" {
  var app = lab()
  for _ in 0..2 { app.take_reading(reading_of([400, 400, 400])) }
  app.take_reading(reading_of([100, 100, 100]))
  app.take_reading(reading_of([300, 300, 350]))
  expect screen(edit app, size: (80, 20)).contains(
    "▲ released gpu7 from 300 to 350 W\n▼ throttled gpu7 from 350 to 300 W\n"
      + "▼ throttled gpu7 from 400 to 350 W\n"
  )

  expect not screen(edit app, size: (80, 19)).contains("from")
}

test "it says so when throttling can't help" {
  var app = App.new(rack_of(["gpu1"], cap: 90))
  for _ in 0..7 { app.take_reading(reading_of([400])) }
  shown = screen(edit app)
  expect shown.contains("nothing is left to throttle") and shown.contains("at minimum")
  expect app.changes.map(change => Int(change.to)) == [100, 150, 200]
}

// Returns the color of the first piece of the screen that has this text.
fn color_of(edit app: App, text: Str) -> tui.Color? {
  var session = ui.Session.new((80, 24))
  for row in render(edit session, edit app).runs() {
    if row.first_where(run => run.text.contains(text)) is some(run) { return run.style.color }
  }

  none
}

test "being over the cap is red, holding a device back is yellow, and all else is green" {
  var app = App.new(rack_of(["gpu1"], cap: 300))
  for (draw, status, color) in [
    (300, "0 W spare", tui.Color.green),
    (301, "OVER by 1 W, throttling", :red),
    (200, "100 W spare, holding", :yellow),
    (199, "101 W spare, releasing", :green),
  ] {
    app.take_reading(reading_of([draw]))
    expect color_of(edit app, status) == color and color_of(edit app, "{draw} of 300 W") == color
  }
}

test "a rack with nothing left to throttle, a warning and a failed search are red" {
  var app = App.new(rack_of(["gpu1"], cap: 90))
  app.take_reading(reading_of([100]))
  app.warning = "Not arbitrating"
  app.search("z")
  text =
    each("OVER by 10 W, and nothing is left to throttle", "Not arbitrating", "no device matches")
  expect color_of(edit app, text) == :red
}

test "a device is yellow while it's throttled, and red at its minimum" {
  var app = App.new(rack_of(["a", "b"], cap: 90))
  for _ in 0..5 { app.take_reading(reading_of([100, 400])) }
  expect screen(edit app).contains("2 b 400 150 100 400 throttled ■")
  expect screen(edit app).contains("1 a 100 400 100 400 ■")
  expect color_of(edit app, "throttled") == :yellow
  expect color_of(edit app, "■") == :green and color_of(edit app, "■".repeat(20)) == :yellow
  app.take_reading(reading_of([100, 400]))
  expect color_of(edit app, "at minimum") == :red
}

// Returns the bar of a rack's only device. The name leaves it 32 columns.
fn bar(maximum: rack.Watts, limit: rack.Watts, draw: rack.Watts) -> Text {
  device = Device.new("storage", 0, maximum) else panic("the range is valid")
  var alone = rack.Rack.new(rack.Policy.new(1000, 1000, 1000), [device])
  alone.resume([limit])
  var app = App.new(alone)
  app.take_reading(reading_of([draw]))
  screen(edit app).lines()[4].cut_last(' ').1 else ""
}

test "a bar shows the draw, the rest of the limit and what has been taken away" {
  expect bar(320, 240, 100) == "■".repeat(10) + "·".repeat(14) + "×".repeat(8)
  expect bar(320, 320, 0) == "·".repeat(32)
  expect bar(320, 320, 320) == "■".repeat(32)
  expect bar(320, 0, 0) == "×".repeat(32)
}

test "a bar shows a draw that's over the limit" {
  expect bar(320, 100, 200) == "■".repeat(20) + "×".repeat(12)
  expect bar(320, 100, 900) == "■".repeat(32)
}

test "nothing has been taken from a device whose maximum is 0" {
  expect bar(0, 0, 0) == "·".repeat(32)
}

// The first device is waiting, and the second has just given up a step for it.
fn making_room(name: Str) -> App {
  var two = rack_of([name, "storage"], cap: 700, rebalances: true)
  two.resume([300, 400])
  var app = App.new(two)
  app.take_reading(reading_of([300, 400]))
  app
}

test "the status names the device that room was made for, even after it has moved" {
  var app = making_room("gpu7")
  shown = screen(edit app, each("", shift_down))
  expect shown.contains("700 of 700 W 0 W spare, making room for gpu7\n")
  expect shown.contains("throttled storage from 400 to 350 W")
  expect color_of(edit app, "making room") == :yellow
}

test "a long name in the status wraps" {
  name = "{"n".repeat(each(30, 60, 150))}7"
  var app = making_room(name)
  summary = screen(edit app).cut_text("─").0
  expect summary.contains("700 of 700 W") and summary.replace("\n", "").contains(name)
}

test "a stall is yellow, and its status is whole even with a long name or after a move" {
  name = "{"n".repeat(each(3, 30, 150))}7"
  var two = rack_of([name, "storage"], cap: 820, rebalances: true)
  two.resume([300, 400])
  var app = App.new(two)
  app.take_reading(reading_of([312, 412]))
  summary = screen(edit app, each("", shift_down)).cut_text("─").0.words().list().join("")
  expect summary.ends_with("96Wspare,{name}waits:devicesreportovertheirlimits")
  expect color_of(edit app, "96 W spare") == :yellow
}

test "a long warning wraps, and leaves room for the table" {
  var app = lab()
  app.warning = "{"word ".repeat(20)}cause {"word ".repeat(900)}"
  shown = screen(edit app)
  expect shown.contains("cause") and shown.contains("3 gpu7")
}

test "the arrows move the selection" {
  var app = lab()
  _ = screen(edit app, "{down}{down}{down}{up}")
  expect app.selected == 1
}

test "Home, End, the page keys and a click select a device, and end a search" {
  click_on_row_7 = "\x1b[<0;6;7M\x1b[<0;6;7m"
  (keys, position) =
    each(("\x1b[H", 0), ("\x1b[F", 2), ("\x1b[5~", 0), ("\x1b[6~", 2), (click_on_row_7, 2))
  var app = lab()
  _ = screen(edit app, "gpu1{keys}")
  expect app.selected == position and app.query == ""
}

test "the selected device moves up and down, and stops at each end" {
  (raise, lower) = each((shift_up, shift_down), ("\x15", "\x04"))
  var app = lab()
  _ = screen(edit app, "{down}{down}{raise}")
  expect names(app.rack) == ["storage", "gpu7", "gpu1"]
  _ = screen(edit app, raise.repeat(3))
  expect names(app.rack) == ["gpu7", "storage", "gpu1"] and app.selected == 0
  _ = screen(edit app, lower.repeat(4))
  expect names(app.rack) == ["storage", "gpu1", "gpu7"] and app.selected == 2
}

test "a device that's moved up is spared the next throttle, and is the first to be released" {
  var app = lab()
  app.take_reading(reading_of([400, 400, 400]))
  _ = screen(edit app, "{down}{down}{shift_up}")
  app.take_reading(reading_of([400, 350, 400]))
  expect limits(app.rack) == [400, 350, 350]
  app.take_reading(reading_of([100, 350, 350]))
  expect names(app.rack)[1] == "gpu7" and limits(app.rack) == [400, 400, 350]
}

test "a screen of any size can be drawn" (columns: u8, rows: u8, draw: rack.Watts) {
  var app = lab()
  app.take_reading(reading_of([draw, 400, 0]))
  _ = screen(edit app, size: (Int(columns), Int(rows)))
}

// Returns the name of the device that's selected after these keys.
fn selected_after(keys: Str) -> Text {
  var app = App.new(rack_of(["login", "gpu-1", "gpu17", "gpu1", "gpu7", "storage-a", "queue"]))
  _ = screen(edit app, keys)
  app.rack.devices[app.selected].name
}

test "a few letters jump to a device" {
  expect selected_after("gpu7") == "gpu7"
  expect selected_after("stor") == "storage-a"
  expect selected_after("sa") == "storage-a"
  expect selected_after("q") == "queue"
  expect selected_after("\x1b[200~stor\n\x1b[201~") == "storage-a"
}

test "a whole name jumps to that device, whatever is like it" {
  name = each("gpu1", "gpu-1", "gpu17")
  expect selected_after(name) == name
}

test "a whole name jumps to that device, whatever it's made of" {
  odd = ["gpu7", "GPU7", "7 gpu", "gpu 7", "gpu  7", "e", "é", "e\u{301}", "ß", "日本", "!e", "a/e"]
  var app = App.new(rack_of(odd))
  position = each(0..odd.size)
  _ = screen(edit app, odd[position])
  expect app.selected == position
}

test "a capital makes the search match case" {
  expect selected_after("STOR") == "login"
  var app = App.new(rack_of(["login", "Storage", "storage"]))
  expect screen(edit app, "st").contains("Find: st 1 of 2")
  expect screen(edit app, "\rSt").contains("Find: St 1 of 1") and app.selected == 1
}

test "the letters that match are highlighted" {
  var app = lab()
  app.search("tor")
  expect color_of(edit app, "tor") == :cyan and color_of(edit app, "age") == :usual
}

test "a search that matched nothing lets devices move again, once it's corrected or cleared" {
  var app = lab()
  _ = screen(edit app, "gpu79{each("\x7f", "\r", "\x1b")}{shift_up}")
  expect names(app.rack) == ["storage", "gpu7", "gpu1"]
}

test "Backspace corrects a search, and Enter, Esc, an arrow or a move starts a new one" {
  expect selected_after("gpu1\x7f7") == "gpu7"
  expect selected_after("\x7fé\x7fstor") == "storage-a"
  expect selected_after("gpu7{each("\r", "\x1b", down, shift_up)}stor") == "storage-a"
}

test "Tab goes round the matches" {
  expect selected_after("gpu7\t") == "gpu17"
  expect selected_after("gpu7\t\t") == "gpu7"
  expect selected_after("\t") == "login"
}

test "every match is counted, and Tab reaches the last" {
  many = List.filled_by(300, at => "node{at}")
  var app = App.new(rack_of(many.map(name => name[..])))
  expect screen(edit app, "node{"\t".repeat(299)}").contains("Find: node 300 of 300")
  expect app.selected == 299
}

test "a paste adds to what has been typed" {
  var app = lab()
  expect screen(edit app, "g\x1b[200~pu7\x1b[201~").contains("Find: gpu7 1 of 1")
}

test "nothing moves after a name that matches no device" {
  var app = lab()
  expect screen(edit app, "gpu9{shift_up}").contains("Find: gpu9 no device matches")
  expect names(app.rack) == ["storage", "gpu1", "gpu7"]
}

test "a search carries on while the load changes" {
  var app = lab()
  expect screen(edit app, "gp").contains("Find: gp 1 of 2")
  app.take_reading(reading_of([400, 400, 400]))
  _ = screen(edit app, "u7")
  app.take_reading(reading_of([400, 400, 350]))
  _ = screen(edit app, shift_up)
  expect names(app.rack) == ["storage", "gpu7", "gpu1"] and limits(app.rack) == [400, 300, 400]
}

test "a jump scrolls to a device that's out of sight" {
  many = List.filled_by(500, at => "node{at}")
  var app = App.new(rack_of(many.map(name => name[..]))), session = ui.Session.new((80, 24))
  session.send_keys("node437")
  expect ui.highlighted_text(render(edit session, edit app)).contains("438 node437")
}

table Keystroke | bytes: Str {
  letter_g      | "g"
  digit         | "7"
  accent        | "é"
  space         | " "
  tab           | "\t"
  enter         | "\r"
  backspace     | "\x7f"
  select_up     | up
  select_down   | down
  raise         | shift_up
  lower         | shift_down
}

test "no keys change a limit, lose a device or highlight the wrong one" (keys: List<Keystroke>) {
  var app = lab(), session = ui.Session.new((80, 12))
  app.take_reading(reading_of([400, 400, 400]))
  for key in keys {
    session.send_keys(key.bytes)
    highlighted = ui.highlighted_text(render(edit session, edit app))
    expect highlighted.contains(app.rack.devices[app.selected].name)
    expect app.rack.devices.map(device => (device.name, Int(device.limit))).sorted()
      == [("gpu1", 400), ("gpu7", 350), ("storage", 400)]
  }
}

test "no keys hide a warning" (keys: List<Keystroke>) {
  var app = lab()
  app.warning = "Not arbitrating"
  expect screen(edit app, keys.map(key => key.bytes).join("")).contains("Not arbitrating")
}

test "long names that begin alike are shown in full" {
  long = ["physics-cluster-rack12-gpu1", "physics-cluster-rack12-gpu7"]
  var app = App.new(rack_of(long))
  shown = screen(edit app, size: (each(80, 160), 24))
  expect shown.contains("1 {long[0]} ? 400 100 400") and shown.contains("2 {long[1]} ? 400 100 400")
}

type Columns = Int where 60 <= it <= 200
type NamePart = Int where 0 <= it <= 60

test "two devices never look the same, wherever their names differ" (
  before: NamePart,
  after: NamePart,
  is_wide: Bool,
  columns: Columns,
) {
  letter = if is_wide { "日" } else { "n" }
  one = "{letter.repeat(before)}1{letter.repeat(after)}"
  other = "{letter.repeat(before)}7{letter.repeat(after)}"
  var app = App.new(rack_of([one, other])), swapped = App.new(rack_of([other, one]))
  size = (Int(columns), 48)  // Both rows have to be in sight, and each may take 16 lines.
  shown = screen(edit app, size: size)
  expect shown != screen(edit swapped, size: size)

  // The names don't get their room at the cost of the numbers.
  expect shown.count(" ? 400 100 400") == 2
}

test "a long name wraps to leave room for the Step column" {
  name = "{"n".repeat(each(10, 30, 60))}7"
  var app = App.new(rack_with_steps([(name, 100)], cap: 0))
  for _ in 0..3 { app.take_reading(reading_of([400])) }
  size = (each(60, 66, 80, 100), 19)
  shown = screen(edit app, size: size)
  expect shown.contains(" 400 100 100 400 100 at minimum ■")
  expect shown.words()
    .filter(word => word.chars.all(char => char is 'n' | '7'))
    .join("")
    .contains(name)
}

test "a log that's pasted by mistake is just a search that matches nothing" {
  log = "Jan 7 10:16:01 node3 kernel: link is up at 1000 Mbps\n".repeat(20_000)
  var app = lab()
  shown = screen(edit app, "\x1b[200~{log}\x1b[201~")

  // Each frame works through the search, and no decision is made until the frame is done.
  expect app.query.size < 1000
  expect shown.contains("no device matches")
}

test "a stray space doesn't make the priority keys move another device" {
  var app = lab()
  _ = screen(edit app, "gpu7\r {shift_down}")
  expect names(app.rack) == ["storage", "gpu1", "gpu7"] and app.selected == 2
}

table Typed | text: Str {
  space     | " "
  wide      | "\u{3000}"
  unbroken  | "\u{a0}"
  accent    | "\u{301}"
  pasted    | "\t"
  letter    | "g"
  stranger  | "z"
}

test "a search finds only devices that have something that was typed" (typed: List<Typed>) {
  var app = lab()
  app.select(2)
  app.search(typed.map(key => key.text).join(""))
  for position in app.matches {
    expect app.query.chars.any(char => app.rack.devices[position].name.contains("{char}"))
  }

  expect app.selected == (app.matches.first() else 2)
}

test "a name that's only an accent can still be typed" {
  var app = App.new(rack_of(["gpu1", "\u{301}"]))
  app.search("\u{301}")
  expect app.selected == 1
}

fn after_reading(take app: App, readings: Str) -> App {
  app.take_reading(watt_lines.parse_reading(readings, app.rack))
  app
}

table NamePiece | text: Str {
  letter        | "x"
  space         | " "
  tab           | "\t"
  line_start    | "\r"
  clear_screen  | "\x1b[2J"
  eight_bit     | "\u{9b}2J"
  null          | "\x00"
  form_feed     | "\x0c"
  separator     | "\u{2028}"
  right_to_left | "\u{202e}"
  accent        | "\u{301}"
  wide          | "日"
}

test "no name garbles the screen, or hides another name" (pieces: List<NamePiece>, copies: u8) {
  odd = "<{pieces.map(piece => piece.text).join("").repeat(copies)}>"
  overloaded = "storage 400\ngpu1 400\ngpu7 400\n"
  var clean = after_reading(lab(), overloaded)
  var warned = after_reading(lab(), "{odd} 0\n{overloaded}z 0\n")
  shown = screen(edit warned)
  expect shown.contains("Not in the rack, but counted: z,")
  expect not warned.warning.chars.any(char => char.is_unsafe_to_print())

  // The warning takes a row or two, and the rest of the screen is as it would be without it.
  var rows = shown.lines().filter(row => not row.is_empty())
  rows.remove_range(2, if rows[3].starts_with("─") { 3 } else { 4 })
  expect rows == screen(edit clean).lines().filter(row => not row.is_empty())
}

test "a name's control characters are shown as marks, and don't break its row" {
  var app = after_reading(lab(), "storage 1\ngpu1 1\ngpu7 1\na\r\rb\u{202e}c 1\n")
  expect screen(edit app).contains("Not in the rack, but counted: a\u{fffd}\u{fffd}b\u{fffd}c\n")
}

test "many devices left out don't hide the rest of the warning" {
  many = List.filled_by(500, at => "node{at}")
  var app = after_reading(App.new(rack_of(many.map(name => name[..]))), "node0 1\n?\ngpu9 1\n")
  shown = screen(edit app)
  expect shown.contains("Skipped line 2,") and shown.contains("at limit: node1, node2,")
  expect shown.contains("but counted: gpu9") and shown.contains("1 node0 1 400")
}

test "a huge name doesn't make a huge warning" {
  var app = after_reading(lab(), "storage 1\n{"日".repeat(300_000)} 5\n")
  expect app.rack.total() == 806 and app.warning.size < 20_000
  expect screen(edit app).contains("…")
}

test "on a narrow screen, the title and the settings are both cut short, unless it's rebalancing" {
  var app = lab(), session = ui.Session.new((47, 24))
  frame = session.render((edit provider) => with ui.View = edit provider {
    show(edit app, "Rack power (simulated load)")
  })

  expect frame.text().lines()[0] == " Rack power (simulat…    step 50 W, release m…"
}

test "on a narrow screen, the settings give way to the title" {
  title = "Rack power (live, rebalancing, reordered)"
  var app = making_room("gpu7"), session = ui.Session.new((each(50, 60, 70), 24))
  frame = session.render((edit provider) => with ui.View = edit provider { show(edit app, title) })
  expect frame.text().contains(title)
}

// A device has been throttled by some steps, and its meter reads some watts over its limit.
type StepsDown = Int where 0 <= it <= 6
type MeterError = Int where -20 <= it <= 40
data Metered { steps: StepsDown, error: MeterError }
type Spare = Int where -10 <= it <= 110

test "whenever room could be made for a device, the status names it, and says if none is made" (
  devices: [Metered; 3],
  spare: Spare,
  rebalances: Bool,
  has_stray_line: Bool,
) {
  letters = ["a", "b", "c"]
  allowed = devices.map(device => 400 - 50 * device.steps)
  draws = List.filled_by(3, at => allowed[at] + devices[at].error)
  var three = rack_of(letters, cap: draws.sum() + spare, rebalances: rebalances)
  three.resume(allowed.map(limit => some(rack.Watts(limit))))
  lines = List.filled_by(3, at => "{letters[at]} {draws[at]}\n").join("")
  var app = after_reading(App.new(three), if has_stray_line { "{lines}z N/A\n" } else { lines })
  status = screen(edit app).lines()[1].cut_text(" W ").1 else panic("it follows the total")

  waiting = [0, 1].first_where(at => {
    allowed[at] < 400
      and draws[at] * 100 >= allowed[at] * 95
      and [1, 2].any(lower => lower > at and min(draws[lower], allowed[lower]) > 100)
  })

  if waiting is some(at) and rebalances and not has_stray_line and 0 <= spare <= 100 {
    expect status
      == if limits(app.rack) == allowed {
        "{spare} W spare, {letters[at]} waits: devices report over their limits"
      } else {
        "{spare} W spare, making room for {letters[at]}"
      }
  } else {
    expect not status.contains("waits") and not status.contains("making room")
  }
}
