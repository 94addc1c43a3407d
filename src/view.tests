// A Session runs the view with no terminal.
import ./samples { limits, names, rack_of }

const up = "\x1b[A"
const down = "\x1b[B"
const shift_up = "\x1b[1;2A"
const shift_down = "\x1b[1;2B"

fn lab() -> App { App.new(rack_of(["storage", "gpu1", "gpu7"])) }

fn render(edit session: ui.Session, edit app: App) -> Frame {
  session.render((edit provider) => with ui.View = edit provider { show(edit app, "Lab") })
}

// Returns the screen after these keys are typed, with each run of spaces as one.
fn screen(edit app: App, keys: Str = "", size: (Int, Int) = (80, 24)) -> Text {
  var session = ui.Session.new(size)
  session.send_keys(keys)
  render(edit session, edit app)
    .text()
    .lines()
    .map(line => line.words().list().join(" "))
    .join("\n")
}

test "no draw is shown before the first reading" {
  var app = lab()
  shown = screen(edit app)
  expect shown.contains("? of 1000 W waiting for a reading")
  expect shown.contains("1 storage ? 400 100 400")
}

test "the screen follows the rack over its cap and back" {
  var app = lab()
  app.take_reading([400, 390, 380])
  over = screen(edit app)
  expect over.contains("1170 of 1000 W OVER by 170 W, throttling")
  expect over.contains("3 gpu7 380 350 100 400 throttled")
  expect over.contains("throttled gpu7 from 400 to 350 W")

  app.take_reading([300, 300, 350])
  expect screen(edit app).contains("950 of 1000 W 50 W spare, holding")

  app.take_reading([100, 100, 350])
  back = screen(edit app)
  expect back.contains("450 W spare, releasing")
    and back.contains("released gpu7 from 350 to 400 W")
}

test "it says so when throttling can't help" {
  var app = App.new(rack_of(["gpu1"], cap: 90))
  for _ in 0..7 { app.take_reading([400]) }
  shown = screen(edit app)
  expect shown.contains("nothing is left to throttle") and shown.contains("at minimum")
  expect app.changes.map(change => Int(change.to)) == [100, 150, 200]
}

test "the arrows move the selection" {
  var app = lab()
  _ = screen(edit app, "{down}{down}{down}{up}")
  expect app.selected == 1
}

test "the selected device moves up and down, and stops at each end" {
  (raise, lower) = each((shift_up, shift_down), ("\x15", "\x04"))
  var app = lab()
  _ = screen(edit app, "{down}{down}{raise}")
  expect names(app.rack) == ["storage", "gpu7", "gpu1"]
  _ = screen(edit app, raise.repeat(3))
  expect names(app.rack) == ["gpu7", "storage", "gpu1"] and app.selected == 0
  _ = screen(edit app, lower.repeat(4))
  expect names(app.rack) == ["storage", "gpu1", "gpu7"] and app.selected == 2
}

test "a device that's moved up is spared the next throttle, and is the first to be released" {
  var app = lab()
  app.take_reading([400, 400, 400])
  _ = screen(edit app, "{down}{down}{shift_up}")
  app.take_reading([400, 350, 400])
  expect limits(app.rack) == [400, 350, 350]
  app.take_reading([100, 350, 350])
  expect names(app.rack)[1] == "gpu7" and limits(app.rack) == [400, 400, 350]
}

test "a screen of any size can be drawn" (columns: u8, rows: u8, draw: rack.Watts) {
  var app = lab()
  app.take_reading([draw, 400, 0])
  _ = screen(edit app, size: (Int(columns), Int(rows)))
}
