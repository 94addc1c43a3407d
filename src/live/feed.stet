// The collector's readings. Each new one gets a decision, which is sent back as the limits.
import file_details
import io
import /src/app { App, is_same_place }
import /src/watt_lines
import ./folder_lock { open_if_locked }
import ./limits_file { is_safe_to_read }

// With no new reading for this long, the operator is warned.
const quiet_time = 10s

// The readings file that was last used is kept open. Otherwise the disk could give its identity to
// a new one, which with the same size and time would be taken for it.
pub shared port HeldReading = ReadingHolder { hold }

pub type ReadingHolder { file: io.File? }

pub fn ReadingHolder.new() -> ReadingHolder { ReadingHolder { file: none } }
fn ReadingHolder.hold(edit self, take file: io.File?) { @file = file }

// Which version of the readings file was last used, and when. Each gets only one decision. If a
// collector stops, acting on its last reading again and again would run every limit to one end.
pub type Feed { last_used: io.Stat? = none, used_at: Duration = 0s }

pub fn Feed.new() -> Feed { Feed {} }

// A reading that's already there is of unknown age, so it's held as if it had been used.
pub fn Feed.pass_over(edit self, folder: Path) {
  path: Path = "{folder}/readings"

  // One that can't be opened doesn't stop the start, since the first look will warn of it.
  file = file_details.open_regular_file(path) catch e {
    HeldReading.hold(none)
    @last_used = if e.reason is :missing { none } else { io.stat(path) }
    return
  }

  @last_used = file.stat()
  HeldReading.hold(take file)
}

// Makes a decision if there's a new reading.
pub fn Feed.poll(edit self, folder: Path, edit app: App, now: Duration) {
  // A panic would leave the rack without a decision. The total of the draws can overflow, but only
  // with billions of lines.
  claim never panics except [prelude.Slice.sum]

  claim before io.File.read_all(_, _) { last io.stat returned found and is_safe_to_read(found) }

  // Nothing that happens to the files disturbs the operator.
  claim is_same_place(app, old app)

  // A version of the file that has had its decision never gets another.
  claim App.take_reading.calls.size <= 1 and io.Folder.rename.calls.size <= 1
  claim before io.Folder.rename(_, _, _, _, _) {
    last io.File.stat returned version and version != old @last_used
  }

  claim not io.Folder.rename returned _
    or (@used_at == now and last io.File.stat returned version and @last_used == version)

  // It's sent only to the folder that's locked.
  claim before limits_file.write_without_sync(target, _) {
    any open_if_locked returned locked { identical(target, locked) }
  }

  // The held file changes with each decision, and only then.
  claim (HeldReading.hold called) == (io.Folder.rename returned _)

  // What's sent is the decision on what was read, and a decision that isn't sent changes nothing.
  claim after watt_lines.parse_reading(_, _) returned _ { limits_file.write_without_sync called }
  claim before io.Folder.rename(_, from, to, _, _) {
    last io.Folder.stage(_, _, _, draft, _, _, _) returned _ and from == draft and to == "limits"
  }

  claim not io.Folder.rename returned _
    or (last io.Folder.stage(_, _, sent, _, _, _, _) returned _
      and sent == watt_lines.format_limits(app.rack).bytes)
  claim not io.Folder.rename returned _
    or (last watt_lines.parse_reading returned reading
      and app.has_decided_on(reading, (old app).rack))
  claim io.Folder.rename returned _
    or (self == old self
      and app.rack == (old app).rack
      and app.decision == (old app).decision
      and app.changes == (old app).changes)

  // No limit rises while something on the feed may be drawing more than was counted.
  claim if last watt_lines.parse_reading(text, _) returned _
      and text.lines().any(line => watt_lines.is_stray(line, (old app).rack)) {
    every at, device in app.rack.devices { device.limit <= (old app).rack.devices[at].limit }
  }

  // The operator is warned after 10 s with no decision.
  claim if now - @used_at >= 10s { app.warning.starts_with("Not arbitrating") }

  @use_new_reading(folder, edit app, now) catch e {
    app.warning = match e {
      io.Error(reason) => "Not arbitrating: {reason}"
      watt_lines.BadLine(reason) => "Not arbitrating: in readings, {reason}"
      watt_lines.NoDraws(reason) => "Not arbitrating: in readings, {reason}"
    }

    return
  }

  if now - @used_at >= quiet_time {
    app.warning = "Not arbitrating: no new reading for {(now - @used_at).seconds()} s"
  }
}

fn Feed.use_new_reading(edit self, folder: Path, edit app: App, now: Duration) {
  path: Path = "{folder}/readings"

  // Opening a named pipe would freeze the screen until something wrote to it.
  if io.stat(path) is some(found) and found.kind is not :file { fail io.error(path, :not_file) }

  // The version and the contents come from one open file, so that they belong together.
  file = io.open(path)
  version = file.stat()
  if version == @last_used { return }

  // This comes after the file is opened, so that a reading from a new folder isn't used.
  locked = open_if_locked(folder)
  text = file.read_all().utf8_lossy()

  // A file that's being rewritten in place is empty for a moment.
  if text.is_blank() { return }

  // The decision counts exactly when it's sent, so the next one starts from what the collector has.
  var next = copy app
  next.take_reading(watt_lines.parse_reading(text, app.rack))
  limits_file.write_without_sync(locked, next.rack)
  app = next
  (@last_used, @used_at) = (version, now)
  HeldReading.hold(take file)

  locked.sync() catch e {
    app.add_warning("A power cut may undo the latest limits: {e}")
  }
}
