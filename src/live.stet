// Real devices, by way of a folder. The site's own collector replaces the file `readings` there,
// and applies the limits that it finds in the file `limits`. This module puts the parts in live/
// together.
import io
import ./app { App, is_same_place }
import ./live/feed { Feed }
import ./live/folder_lock { HeldLock }
import ./live/kept_order { KeptOrder }
import ./live/limits_file
import ./rack { Rack }
import ./watt_lines

// The folder that this arbiter is using. `order` is none unless the order is being kept.
pub type LockedFolder { path: Path, feed: Feed, order: KeptOrder? }

pub type FolderError = in_use | unusable(io.Error) | bad_limits(watt_lines.BadLine)

pub FolderError is Shown {
  fn text(self) -> LogLine {
    match self {
      :in_use => "another arbiter is using that folder"
      :unusable(reason) => "can't use the folder: {reason}"
      :bad_limits(reason) => "in the saved limits, {reason}"
    }
  }
}

// With `keeps_order`, the rack takes up the saved order as well as the saved limits, and each
// move is saved.
pub fn LockedFolder.open(path: Path, edit rack: Rack, keeps_order: Bool = false) -> LockedFolder {
  claim if succeeds { take_over returned _ }

  order = if keeps_order { some(KeptOrder.new(rack)) } else { none }
  var feed = Feed.new()
  take_over(path, edit rack, edit feed, keeps_order)
  LockedFolder { path, feed, order }
}

// Locks the folder, takes up its saved limits, and passes over any reading that's already there.
fn take_over(path: Path, edit rack: Rack, edit feed: Feed, takes_order: Bool = false) {
  claim before limits_file.take_up(target, _, _) {
    last io.Folder.lock(locked, _, _) returned _ and identical(locked, target)
  }

  // The folder isn't written to again unless its saved limits have been taken up.
  claim before HeldLock.hold(_, held) {
    last limits_file.take_up(target, _, _) returned _
      and any io.Folder.stat(asked, name) returned found {
        identical(asked, target) and name == "" and found == held
      }
  }

  claim if succeeds { HeldLock.hold called }

  {
    folder = io.Folder.open_to_edit(path)
    lock = folder.lock(0s) catch io.Error { reason: :busy, .. } { fail FolderError.in_use }
    stat = folder.stat() else fail io.error(path, :missing)
    limits_file.take_up(folder, edit rack, takes_order)
    feed.pass_over(path)
    HeldLock.hold(take lock, stat)
  } catch e {
    fail match e {
      FolderError(reason) => reason
      io.Error(reason) => FolderError.unusable(reason)
      watt_lines.BadLine(reason) => FolderError.bad_limits(reason)
    }
  }
}

// Saves any unsaved move, and then looks for a reading, once it's sure of the lock. `now` is the
// time since the screen appeared.
pub fn LockedFolder.poll(edit self, edit app: App, now: Duration) {
  claim before Feed.poll(_, _, _, _) { last LockedFolder.keep_hold returned _ }

  // A look is either the feed's, with all that it claims, or it's a warning.
  claim Feed.poll.calls.size <= 1
  claim Feed.poll called or app.warning.starts_with("Not arbitrating")
  claim is_same_place(app, old app)
  claim LockedFolder.save_order called
  claim never panics except [prelude.Slice.sum]

  @save_order(edit app)
  @keep_hold(edit app) catch e {
    app.warning = "Not arbitrating: {e}"
    return
  }

  @feed.poll(@path, edit app, now)
}

// Writes the order to `limits`, if it's being kept and may not be there yet.
pub fn LockedFolder.save_order(edit self, edit app: App) {
  // The move stands, and is either in the file or warned of. A write that failed isn't forgotten.
  spec is_due = old @order is some(kept) and kept.moves_saved != (old app).moves
  claim app.rack.order() == (old app).rack.order() and app.moves == (old app).moves
  claim not is_due
    or (not app.order_warning.is_empty() and @order == old @order)
    or (last io.Folder.save(_, _, sent, _, _) returned _
      and sent == watt_lines.format_limits(app.rack).bytes)

  // No limit changes, except to those of a new folder.
  claim app.rack == (old app).rack or LockedFolder.start_over returned _
  claim is_due
    or (app == old app and io.Folder.save never called and LockedFolder.start_over never called)

  if @order is none or @order?.moves_saved == app.moves { return }

  {
    @keep_hold(edit app)
    if edit @order is some(order) { order.save(@path, app) }
    app.order_warning = ""
  } catch e {
    app.order_warning = "The new order isn't saved: {e}"
  }
}

pub fn LockedFolder.is_reordered(self, rack: Rack) -> Bool {
  @order is some(order) and order.is_reordered(rack)
}

// Makes sure that the folder at the path is locked. A lock stays with its folder when that's moved
// or removed, so the arbiter starts over in one that has been made anew.
fn LockedFolder.keep_hold(edit self, edit app: App) {
  claim if succeeds { last HeldLock.covers returned true or take_over returned _ }

  if not HeldLock.covers(io.stat(@path)) { @start_over(edit app) }
}

// Another arbiter may have been in the new folder first, and left its limits.
fn LockedFolder.start_over(edit self, edit app: App) {
  claim if succeeds {
    last watt_lines.parse_limits returned saved and app.rack.has_resumed(saved, (old app).rack)
  } else {
    app == old app
  }

  HeldLock.release()
  var rack = copy app.rack
  take_over(@path, edit rack, edit @feed)
  app.resume(rack.devices.map(device => device.limit))
}
