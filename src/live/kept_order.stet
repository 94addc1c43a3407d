// An order that lasts from one run to the next, as the order of the lines in `limits`.
import io
import /src/app { App }
import /src/rack { Rack }
import ./folder_lock { open_if_locked }
import ./limits_file

pub type KeptOrder {
  in_rack_file: List<Text>,
  // The app's count of moves when its order was last saved. Whatever else is written to `limits`
  // has the order in force, so it can't undo that.
  pub readonly moves_saved: Int = 0,
}

// `rack` is as its file has it, before any saved order is taken up.
pub fn KeptOrder.new(rack: Rack) -> KeptOrder { KeptOrder { in_rack_file: rack.order() } }

pub fn KeptOrder.is_reordered(self, rack: Rack) -> Bool { @in_rack_file != rack.order() }

// If this fails, `limits` may have either order, so the moves still count as unsaved.
pub fn KeptOrder.save(edit self, folder: Path, app: App) {
  claim before io.Folder.save(target, _, _, _, _) {
    any open_if_locked returned locked { identical(target, locked) }
  }

  limits_file.write_and_sync(open_if_locked(folder), app.rack)
  @moves_saved = app.moves
}
