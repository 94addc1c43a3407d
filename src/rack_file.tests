import ./watt_lines

const example: [u8] = embed "../examples/lab.json"

const valid = `
  {"cap": 900, "step": 25, "margin": 60, "devices": [
    {"name": "storage", "minimum": 100, "maximum": 300},
    {"name": "gpu 7", "minimum": 150, "maximum": 700}]}
  `

// Returns what the user is told about the valid file, once this part of it has been changed.
fn complaint(part: Str, replacement: Str) -> Text {
  _ = parse(valid.replace(part, replacement)) catch e { return "{e}" }
  "accepted"
}

test "a rack is read in order, and starts unthrottled" {
  rack = parse(valid)
  expect (rack.policy.cap, rack.policy.step, rack.policy.margin) == (900, 25, 60)
  expect rack.devices.map(device => (device.name, device.minimum, device.maximum, device.limit))
    == [("storage", 100, 300, 300), ("gpu 7", 150, 700, 700)]
}

test "a margin that would let devices flap is refused" {
  expect complaint("60", "24").contains("at least one step")
  expect complaint("60", "25") == "accepted"
  expect complaint("25", "0") == "the step has to be at least 1 W"
}

test "watts are whole, and in range" {
  expect complaint("900", each("-1", "900.5", "1000000001", `"900"`)).contains("cap")
  expect complaint("900", each("0", "1000000000")) == "accepted"
}

test "a device may have a step of its own" {
  rack = parse(valid.replace("700", `700, "step": 40`))
  expect rack.devices.map(device => device.own_step) == [none, 40]
  expect rack.devices.map(device => device.step(rack.policy)) == [25, 40]
}

fn step_complaint(step: Str) -> Text { complaint("700", `700, "step": ` + step) }

test "a device's step is from 1 W to the margin" {
  expect step_complaint("0") == `the step of "gpu 7" has to be at least 1 W`
  expect step_complaint(each("1", "60")) == "accepted"
  expect step_complaint("61")
    == `the release margin has to be at least the step of "gpu 7", or it would flap`
}

test "a device's step that isn't whole watts is refused as its maximum would be" {
  bad = each("12.5", "-5", `"40"`, "1000000001", "null", "true", "[40]")
  expect step_complaint(bad).contains("devices[1].step")
  expect step_complaint(bad) == complaint("700", bad).replace("maximum", "step")
}

test "the rack's step is required, even if every device has its own" {
  own_steps = valid.replace(`"step": 25,`, "").replace(`"minimum"`, `"step": 25, "minimum"`)
  expect parse(own_steps) fails :malformed(json.Error { path: "step", .. })
}

test "a misspelled field is refused" { expect complaint("margin", "margn").contains("marg") }

test "an unknown or repeated field is refused, even if all that's needed is there" {
  expect complaint(`"cap"`, `"reserve": 50, "cap"`).ends_with("isn't allowed here")
  expect complaint(`"name": "storage"`, `"name": "storage", "priority": 2`)
    .ends_with("isn't allowed here")
  expect complaint(`"step"`, `"cap": 90000, "step"`).contains("cap")
}

test "each device needs a range, and a name of its own" {
  expect complaint("150", "701").contains("is above its maximum")
  expect complaint("gpu 7", "storage") == "two devices are named storage"
  expect complaint(
    "gpu 7",
    each("", " gpu", "gpu ", "gpu\u{a0}", `a\nb`, `a\rb`, `a\tb`, `\u001b[2J`),
  ).starts_with("the name")
}

// At the start of the limits file, the mark would be dropped, and the next run wouldn't start.
test "a name with a byte order mark is refused" {
  expect complaint("storage", `\ufeffstorage`).starts_with("the name")
}

fn expect_limits_to_read_back(name: Text) {
  rack = parse(valid.replace(`"storage"`, json.encode(name))) catch _ { return }
  expect watt_lines.parse_limits(watt_lines.format_limits(rack), rack) == [300, 700]
}

test "any name that's accepted can be read back from the limits" (name: Text) {
  expect_limits_to_read_back(name)
}

test "so can one with an unusual character at either end or inside" {
  odd = each("7", " ", "#", "é", "\u{a0}", "\u{85}", "\u{b}", "\u{200b}", "\u{2028}", "\u{feff}")
  expect_limits_to_read_back(each("{odd}a", "a{odd}", "a{odd}b", "a {odd}", "{odd}"))
}

expect parse(`{"cap": 1, "step": 1, "margin": 1, "devices": []}`) fails :no_devices
expect parse("") fails :malformed(_)

test "the example is a valid rack" { expect parse(example).devices.size == 14 }

const readme: Str = embed "../README.md"
const readme_rack: Str = embed "../examples/rack.json"

test "README.md shows the rack that its example runs" { expect readme.contains(readme_rack) }
