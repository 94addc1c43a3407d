const example: [u8] = embed "../examples/lab.json"

const valid = `
  {"cap": 900, "step": 25, "margin": 60, "devices": [
    {"name": "storage", "minimum": 100, "maximum": 300},
    {"name": "gpu 7", "minimum": 150, "maximum": 700}]}
  `

// Returns what the user is told about the valid file, once this part of it has been changed.
fn complaint(part: Str, replacement: Str) -> Text {
  _ = parse(valid.replace(part, replacement)) catch e { return "{e}" }
  "accepted"
}

test "a rack is read in order, and starts unthrottled" {
  rack = parse(valid)
  expect (rack.policy.cap, rack.policy.step, rack.policy.margin) == (900, 25, 60)
  expect rack.devices.map(device => (device.name, device.minimum, device.maximum, device.limit))
    == [("storage", 100, 300, 300), ("gpu 7", 150, 700, 700)]
}

test "a margin that would let devices flap is refused" {
  expect complaint("60", "24").contains("at least one step")
  expect complaint("60", "25") == "accepted"
  expect complaint("25", "0") == "the step has to be at least 1 W"
}

test "watts are whole, and in range" {
  expect complaint("900", each("-1", "900.5", "1000000001", `"900"`)).contains("cap")
  expect complaint("900", each("0", "1000000000")) == "accepted"
}

test "a misspelled field is refused" { expect complaint("margin", "margn").contains("marg") }

test "each device needs a range, and a name of its own" {
  expect complaint("150", "701").contains("is above its maximum")
  expect complaint("gpu 7", "storage") == "two devices are named storage"
  expect complaint("gpu 7", each("", " gpu", "gpu ", `a\nb`, `a\rb`, `a\tb`, `\u001b[2J`))
    .starts_with("the name")
}

expect parse(`{"cap": 1, "step": 1, "margin": 1, "devices": []}`) fails :no_devices
expect parse("") fails :malformed(_)

test "the example is a valid rack" { expect parse(example).devices.size == 14 }
