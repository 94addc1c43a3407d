// Real devices, by way of a folder. The site's own collector replaces the file `readings` there,
// and applies the limits that it finds in the file `limits`.
import file_details
import io
import ./app { App, is_same_place }
import ./rack { Rack }
import ./watt_lines

// With no new reading for this long, the operator is warned.
const quiet_time = 10s

// The folder, which only one arbiter may use at a time, since two would each overwrite the other's
// limits.
pub type LockedFolder { path: Path, feed: Feed, order: KeptOrder? }

// The rack's order, if it's being kept from one run to the next.
type KeptOrder {
  in_rack_file: List<Text>,
  // The app's count of moves when its order was last saved. Whatever else is written to `limits`
  // has the order in force, so it can't undo that.
  moves_saved: Int = 0,
}

fn KeptOrder.save(edit self, folder: Path, app: App) {
  claim before io.Folder.save(target, _, _, _, _) {
    any open_if_locked returned locked { identical(target, locked) }
  }

  open_if_locked(folder).save("limits", watt_lines.format_limits(app.rack))
  @moves_saved = app.moves
}

// The screen's state is copied for each event, and a lock can't be, so it's kept behind a port.
pub shared port HeldLock = LockHolder { hold, release, covers }

pub type LockHolder { locked: (io.Lock, io.Stat)? }

pub fn LockHolder.new() -> LockHolder { LockHolder { locked: none } }
fn LockHolder.hold(edit self, take lock: io.Lock, folder: io.Stat) { @locked = (lock, folder) }
fn LockHolder.release(edit self) { @locked = none }

fn LockHolder.covers(self, folder: io.Stat?) -> Bool {
  @locked is some((_, locked)) and folder is some(found) and locked.is_same_file(found)
}

// The readings file that was last used is kept open. Otherwise the disk could give its identity to
// a new one, which with the same size and time would be taken for it.
pub shared port HeldReading = ReadingHolder { hold }

pub type ReadingHolder { file: io.File? }

pub fn ReadingHolder.new() -> ReadingHolder { ReadingHolder { file: none } }
fn ReadingHolder.hold(edit self, take file: io.File?) { @file = file }

pub type FolderError = in_use | unusable(io.Error) | bad_limits(watt_lines.BadLine)

pub FolderError is Shown {
  fn text(self) -> LogLine {
    match self {
      :in_use => "another arbiter is using that folder"
      :unusable(reason) => "can't use the folder: {reason}"
      :bad_limits(reason) => "in the saved limits, {reason}"
    }
  }
}

// With `keeps_order`, the rack takes up the saved order as well as the saved limits, and each
// move is saved.
pub fn LockedFolder.open(path: Path, edit rack: Rack, keeps_order: Bool = false) -> LockedFolder {
  claim if succeeds { take_over returned _ }

  order = if keeps_order { some(KeptOrder { in_rack_file: rack.order() }) } else { none }
  var feed = Feed {}
  take_over(path, edit rack, edit feed, keeps_order)
  LockedFolder { path, feed, order }
}

// Locks the folder, takes up its saved limits, and passes over any reading that's already there.
fn take_over(path: Path, edit rack: Rack, edit feed: Feed, takes_order: Bool = false) {
  claim before take_up_limits(target, _, _) {
    last io.Folder.lock(locked, _, _) returned _ and identical(locked, target)
  }

  // The folder isn't written to again unless its saved limits have been taken up.
  claim before HeldLock.hold(_, held) {
    last take_up_limits(target, _, _) returned _
      and any io.Folder.stat(asked, name) returned found {
        identical(asked, target) and name == "" and found == held
      }
  }

  claim if succeeds { HeldLock.hold called }

  {
    folder = io.Folder.open_to_edit(path)
    lock = folder.lock(0s) catch io.Error { reason: :busy, .. } { fail FolderError.in_use }
    stat = folder.stat() else fail io.error(path, :missing)
    take_up_limits(folder, edit rack, takes_order)
    feed.pass_over(path)
    HeldLock.hold(take lock, stat)
  } catch e {
    fail match e {
      FolderError(reason) => reason
      io.Error(reason) => FolderError.unusable(reason)
      watt_lines.BadLine(reason) => FolderError.bad_limits(reason)
    }
  }
}

// Saves any unsaved move, and then looks for a reading, once it's sure of the lock. `now` is the
// time since the screen appeared.
pub fn LockedFolder.poll(edit self, edit app: App, now: Duration) {
  claim before Feed.poll(_, _, _, _) { last LockedFolder.keep_hold returned _ }

  // A look is either the feed's, with all that it claims, or it's a warning.
  claim Feed.poll.calls.size <= 1
  claim Feed.poll called or app.warning.starts_with("Not arbitrating")
  claim is_same_place(app, old app)
  claim LockedFolder.save_order called
  claim never panics except [prelude.Slice.sum]

  @save_order(edit app)
  @keep_hold(edit app) catch e {
    app.warning = "Not arbitrating: {e}"
    return
  }

  @feed.poll(@path, edit app, now)
}

// Writes the order to `limits`, if it's being kept and may not be there yet.
pub fn LockedFolder.save_order(edit self, edit app: App) {
  // The move stands, and is either in the file or warned of. A write that failed isn't forgotten.
  spec is_due = old @order is some(kept) and kept.moves_saved != (old app).moves
  claim app.rack.order() == (old app).rack.order() and app.moves == (old app).moves
  claim not is_due
    or (not app.order_warning.is_empty() and @order == old @order)
    or (last io.Folder.save(_, _, sent, _, _) returned _
      and sent == watt_lines.format_limits(app.rack).bytes)

  // No limit changes, except to those of a new folder.
  claim app.rack == (old app).rack or LockedFolder.start_over returned _
  claim is_due
    or (app == old app and io.Folder.save never called and LockedFolder.start_over never called)

  if @order is none or @order?.moves_saved == app.moves { return }

  {
    @keep_hold(edit app)
    if edit @order is some(order) { order.save(@path, app) }
    app.order_warning = ""
  } catch e {
    app.order_warning = "The new order isn't saved: {e}"
  }
}

// What's written through the result goes to the very folder that was checked, even if another takes
// its name meanwhile.
fn open_if_locked(path: Path) -> io.Folder {
  claim if succeeds {
    last io.Folder.stat(asked, name) returned some(found)
      and identical(asked, result)
      and name == ""
      and last HeldLock.covers(checked) returned true
      and checked == found
  }

  folder = io.Folder.open_to_edit(path)
  if not HeldLock.covers(folder.stat()) { fail io.error(path, :changed) }
  folder
}

pub fn LockedFolder.is_reordered(self, rack: Rack) -> Bool {
  @order is some(order) and order.in_rack_file != rack.order()
}

// Makes sure that the folder at the path is locked. A lock stays with its folder when that's moved
// or removed, so the arbiter starts over in one that has been made anew.
fn LockedFolder.keep_hold(edit self, edit app: App) {
  claim if succeeds { last HeldLock.covers returned true or take_over returned _ }

  if not HeldLock.covers(io.stat(@path)) { @start_over(edit app) }
}

// Another arbiter may have been in the new folder first, and left its limits.
fn LockedFolder.start_over(edit self, edit app: App) {
  claim if succeeds {
    last watt_lines.parse_limits returned saved and app.rack.has_resumed(saved, (old app).rack)
  } else {
    app == old app
  }

  HeldLock.release()
  var rack = copy app.rack
  take_over(@path, edit rack, edit @feed)
  app.resume(rack.devices.map(device => device.limit))
}

// Which version of the readings file was last used, and when. Each gets only one decision. If a
// collector stops, acting on its last reading again and again would run every limit to one end.
type Feed { last_used: io.Stat? = none, used_at: Duration = 0s }

// Reading anything else, such as a named pipe, could wait for ever.
spec fn is_safe_to_read(found: io.Stat?) -> Bool { found is none or found?.kind == :file }

// Carries on from the limits of an earlier run, so that a restart doesn't release them all at once.
fn take_up_limits(folder: io.Folder, edit rack: Rack, takes_order: Bool) {
  claim before io.Folder.read_text(source, _, _) {
    identical(source, folder) and last io.Folder.stat returned found and is_safe_to_read(found)
  }

  // Saved limits are overwritten only once they have been understood, and by the ones in force.
  claim before io.Folder.save(target, _, _, _, _) {
    identical(target, folder) and watt_lines.parse_limits returned _
  }

  claim if succeeds {
    any io.Folder.save(_, _, saved, _, _) returned _ {
      saved == watt_lines.format_limits(rack).bytes
    }
  }

  // Even a link is refused, since a decision would replace it, and not the file that it leads to.
  if folder.stat("limits") is some(found) and found.kind is not :file {
    fail folder.error("limits", if found.kind is :link { :link } else { :not_file })
  }

  saved = folder.read_text("limits") catch io.Error { reason: :missing, .. } { "" }
  rack.resume(watt_lines.parse_limits(saved, rack))
  if takes_order { rack.restore_order(watt_lines.saved_ranks(saved, rack)) }
  folder.save("limits", watt_lines.format_limits(rack))
}

// A reading that's already there is of unknown age, so it's held as if it had been used.
fn Feed.pass_over(edit self, folder: Path) {
  path: Path = "{folder}/readings"

  // One that can't be opened doesn't stop the start, since the first look will warn of it.
  file = file_details.open_regular_file(path) catch e {
    HeldReading.hold(none)
    @last_used = if e.reason is :missing { none } else { io.stat(path) }
    return
  }

  @last_used = file.stat()
  HeldReading.hold(take file)
}

// Makes a decision if there's a new reading.
fn Feed.poll(edit self, folder: Path, edit app: App, now: Duration) {
  // A panic would leave the rack without a decision. The total of the draws can overflow, but only
  // with billions of lines.
  claim never panics except [prelude.Slice.sum]

  claim before io.File.read_all(_, _) { last io.stat returned found and is_safe_to_read(found) }

  // Nothing that happens to the files disturbs the operator.
  claim is_same_place(app, old app)

  // A version of the file that has had its decision never gets another.
  claim App.take_reports.calls.size <= 1 and io.Folder.rename.calls.size <= 1
  claim before io.Folder.rename(_, _, _, _, _) {
    last io.File.stat returned version and version != old @last_used
  }

  claim not io.Folder.rename returned _
    or (@used_at == now and last io.File.stat returned version and @last_used == version)

  // It's sent only to the folder that's locked.
  claim before send_limits(target, _) {
    any open_if_locked returned locked { identical(target, locked) }
  }

  // The held file changes with each decision, and only then.
  claim (HeldReading.hold called) == (io.Folder.rename returned _)

  // What's sent is the decision on what was read, and a decision that isn't sent changes nothing.
  claim after watt_lines.parse_reading(_, _) returned _ { send_limits called }
  claim before io.Folder.rename(_, from, to, _, _) {
    last io.Folder.stage(_, _, _, draft, _, _, _) returned _ and from == draft and to == "limits"
  }

  claim not io.Folder.rename returned _
    or (last io.Folder.stage(_, _, sent, _, _, _, _) returned _
      and sent == watt_lines.format_limits(app.rack).bytes)
  claim not io.Folder.rename returned _
    or (last watt_lines.parse_reading returned reading
      and app.has_decided_on(reading, (old app).rack))
  claim io.Folder.rename returned _
    or (self == old self
      and app.rack == (old app).rack
      and app.decision == (old app).decision
      and app.changes == (old app).changes)

  // No limit rises while something on the feed may be drawing more than was counted.
  claim if last watt_lines.parse_reading(text, _) returned _
      and text.lines().any(line => watt_lines.is_stray(line, (old app).rack)) {
    every at, device in app.rack.devices { device.limit <= (old app).rack.devices[at].limit }
  }

  // The operator is warned after 10 s with no decision.
  claim if now - @used_at >= 10s { app.warning.starts_with("Not arbitrating") }

  @use_new_reading(folder, edit app, now) catch e {
    app.warning = match e {
      io.Error(reason) => "Not arbitrating: {reason}"
      watt_lines.BadLine(reason) => "Not arbitrating: in readings, {reason}"
      watt_lines.NoDraws(reason) => "Not arbitrating: in readings, {reason}"
    }

    return
  }

  if now - @used_at >= quiet_time {
    app.warning = "Not arbitrating: no new reading for {(now - @used_at).seconds()} s"
  }
}

fn Feed.use_new_reading(edit self, folder: Path, edit app: App, now: Duration) {
  path: Path = "{folder}/readings"

  // Opening a named pipe would freeze the screen until something wrote to it.
  if io.stat(path) is some(found) and found.kind is not :file { fail io.error(path, :not_file) }

  // The version and the contents come from one open file, so that they belong together.
  file = io.open(path)
  version = file.stat()
  if version == @last_used { return }

  // This comes after the file is opened, so that a reading from a new folder isn't used.
  locked = open_if_locked(folder)
  text = file.read_all().utf8_lossy()

  // A file that's being rewritten in place is empty for a moment.
  if text.is_blank() { return }

  // The decision counts exactly when it's sent, so the next one starts from what the collector has.
  var next = copy app
  next.take_reports(watt_lines.parse_reading(text, app.rack))
  send_limits(locked, next.rack)
  app = next
  (@last_used, @used_at) = (version, now)
  HeldReading.hold(take file)

  locked.sync() catch e {
    app.add_warning("A power cut may undo the latest limits: {e}")
  }
}

// Replaces the file `limits`, and leaves the folder to be synced. If this fails, the file is as it
// was. That isn't so of a save, whose last sync can fail once the new file is in place.
fn send_limits(folder: io.Folder, rack: Rack) {
  claim before io.Folder.rename(target, _, _, _, into) {
    identical(target, folder) and into is none
  }

  draft = ".limits.draft"
  folder.remove(draft, durable: false)

  // The draft gets the permissions of the file that it replaces. Asking for a link's would fail.
  model = if folder.stat("limits")?.kind == :link { draft } else { "limits" }
  folder.stage(model, watt_lines.format_limits(rack), at: draft)
  folder.rename(draft, "limits", durable: false)
}
