import ./samples { rack_of, reading_of }

fn parsed(text: Str) -> List<Watts?> { parse_limits(text, rack_of(["storage", "gpu 7"])) }

test "lines may come in any order, and a device may have none" {
  expect parsed("gpu 7 350\nstorage 0\n") == [0, 350]
  expect parsed("\r\n  gpu 7   1000000000 \r\n") == [none, 1_000_000_000]
  expect parsed("") == [none, none]
}

test "a number that may have been cut short is refused" {
  expect parsed("storage 120\ngpu 7 3") fails BadLine { number: 2, fault: :unfinished }
}

test "only whole watts are accepted" {
  watts = each("", "-1", "1.5", "12W", "1000000001", "99999999999999999999999")
  expect parsed("storage {watts}\n") fails BadLine { number: 1, fault: :malformed }
}

expect parsed("storage 1\ngpu8 2\n") fails BadLine { number: 2, fault: :unknown_device }
expect parsed("storage 1\nstorage 2\n") fails BadLine { number: 2, fault: :repeated_device }

test "limits are written in order of priority, and read back" {
  var lab = rack_of(["storage", "gpu 7"], cap: 500)
  _ = lab.arbitrate(reading_of([400, 400]))
  expect format_limits(lab) == "storage 400\ngpu 7 350\n"
  expect parsed(format_limits(lab)) == [400, 350]
}

test "no text causes a panic" (text: Text) {
  _ = parsed(text) catch _ { [] }
}

fn first_stray(lines: Str) -> Int? {
  parse_reading("storage 1\n{lines}\n", rack_of(["storage", "gpu 7", "é"])).first_stray
}

test "a skipped line is a device's if it's the name, alone or followed by a space" {
  expect first_stray(each("gpu 7 N/A", " gpu 7  N/A ", "gpu 7 1 W", "storage\r", "é", "é ?"))
    is none
  expect first_stray(each("gpu", "gpu N/A", "gpu 70 N/A", "gpu  7 ?", "storage\t1", "éé", "? é"))
    == 2
}

expect first_stray("storage N/A\n\ngpu9 1\ngpu9 N/A\nname watts") == 5
