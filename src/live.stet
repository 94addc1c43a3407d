// Real devices, by way of a folder. The site's own collector replaces the file `readings` there,
// and applies the limits that it finds in the file `limits`.
import io
import ./app { App, is_same_place }
import ./rack { Rack }
import ./watt_lines

// With no new reading for this long, the operator is warned.
const quiet_time = 10s

// Which version of the readings file was last used, and when. Each gets only one decision. If a
// collector stops, acting on its last reading again and again would run every limit to one end.
pub type Feed { last_used: io.Stat?, used_at: Duration = 0s }

// Carries on from the limits of an earlier run, so that a restart doesn't release them all at once.
// A reading that's already there is of unknown age, so it's never used.
pub fn start(folder: Path, edit rack: Rack) -> Feed {
  // Saved limits are overwritten only once they have been understood, and by the ones in force.
  claim before io.save(_, _, _) { watt_lines.parse returned _ }
  claim if succeeds {
    any io.save(_, saved, _) returned _ { saved == watt_lines.format_limits(rack).bytes }
  }

  // A decision would replace a link, and leave the file that it leads to out of date.
  if io.stat_no_follow("{folder}/limits")?.kind == :link { fail io.error("{folder}/limits", :link) }

  saved = io.read_text("{folder}/limits") catch io.Error { reason: :missing, .. } { "" }
  rack.resume(watt_lines.parse(saved, rack))
  io.save("{folder}/limits", watt_lines.format_limits(rack))
  Feed { last_used: io.stat("{folder}/readings") }
}

// Makes a decision if there's a new reading. `now` is the time since the screen appeared.
pub fn Feed.poll(edit self, folder: Path, edit app: App, now: Duration) {
  // A panic would leave the rack without a decision. The total of the draws can overflow, but only
  // with billions of devices.
  claim never panics except [prelude.Slice.sum]

  // Nothing that happens to the files disturbs the operator.
  claim is_same_place(app, old app)

  // A version of the file that has had its decision never gets another.
  claim App.take_reports.calls.size <= 1 and io.rename.calls.size <= 1
  claim before io.rename(_, _, _) {
    last io.File.stat returned version and version != old @last_used
  }

  claim not io.rename returned _
    or (@used_at == now and last io.File.stat returned version and @last_used == version)

  // What's sent is the decision on what was read, and a decision that isn't sent changes nothing.
  claim after watt_lines.parse(_, _) returned _ { send_limits called }
  claim not io.rename returned _
    or (last io.stage(_, sent, _, _) returned _
      and sent == watt_lines.format_limits(app.rack).bytes)
  claim not io.rename returned _
    or (last watt_lines.parse returned reports and app.has_decided_on(reports, (old app).rack))
  claim io.rename returned _
    or (self == old self
      and app.rack == (old app).rack
      and app.decision == (old app).decision
      and app.changes == (old app).changes)

  // The operator is warned after 10 s with no decision.
  claim if now - @used_at >= 10s { app.warning.starts_with("Not arbitrating") }

  @use_new_reading(folder, edit app, now) catch e {
    app.warning = match e {
      io.Error(reason) => "Not arbitrating: {reason}"
      watt_lines.BadLine(reason) => "Not arbitrating: in readings, {reason}"
    }

    return
  }

  if now - @used_at >= quiet_time {
    app.warning = "Not arbitrating: no new reading for {(now - @used_at).seconds()} s"
  }
}

fn Feed.use_new_reading(edit self, folder: Path, edit app: App, now: Duration) {
  path: Path = "{folder}/readings"

  // Opening a named pipe would freeze the screen until something wrote to it.
  if io.stat(path) is some(found) and found.kind is not :file { fail io.error(path, :not_file) }

  // The version and the contents come from one open file, so that they belong together.
  file = io.open(path)
  version = file.stat()
  if version == @last_used { return }
  text = file.read_all().utf8_lossy()

  // A file that's being rewritten in place is empty for a moment.
  if text.is_blank() { return }

  // The decision counts exactly when it's sent, so the next one starts from what the collector has.
  var next = copy app
  next.take_reports(watt_lines.parse(text, app.rack))
  send_limits(folder, next.rack)
  app = next
  (@last_used, @used_at) = (version, now)

  io.sync(folder) catch e { app.warning = "A power cut may undo the latest limits: {e}" }
}

// Replaces the file `limits`, and leaves the folder to be synced. If this fails, the file is as it
// was. That isn't so of io.save, whose last sync can fail once the new file is in place.
fn send_limits(folder: Path, rack: Rack) {
  path: Path = "{folder}/limits"
  draft: Path = "{folder}/.limits.draft"
  io.remove(draft, durable: false)
  io.stage(path, watt_lines.format_limits(rack), at: draft)
  io.rename(draft, path, durable: false)
}
