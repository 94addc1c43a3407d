// The file `limits`, which tells the collector what to apply, and the next run where to start.
import io
import /src/rack { Rack }
import /src/watt_lines

// Reading anything else, such as a named pipe, could wait for ever.
pub spec fn is_safe_to_read(found: io.Stat?) -> Bool { found is none or found?.kind == :file }

// Carries on from the limits of an earlier run, so that a restart doesn't release them all at once.
// The file is then written again, with a line for every device.
pub fn take_up(folder: io.Folder, edit rack: Rack, takes_order: Bool) {
  claim before io.Folder.read_text(source, _, _) {
    identical(source, folder) and last io.Folder.stat returned found and is_safe_to_read(found)
  }

  // Saved limits are overwritten only once they have been understood, and by the ones in force.
  claim before io.Folder.save(target, _, _, _, _) {
    identical(target, folder) and watt_lines.parse_limits returned _
  }

  claim if succeeds {
    any io.Folder.save(_, _, saved, _, _) returned _ {
      saved == watt_lines.format_limits(rack).bytes
    }
  }

  // Even a link is refused, since a decision would replace it, and not the file that it leads to.
  if folder.stat("limits") is some(found) and found.kind is not :file {
    fail folder.error("limits", if found.kind is :link { :link } else { :not_file })
  }

  saved = folder.read_text("limits") catch io.Error { reason: :missing, .. } { "" }
  rack.resume(watt_lines.parse_limits(saved, rack))
  if takes_order { rack.restore_order(watt_lines.saved_ranks(saved, rack)) }
  write_and_sync(folder, rack)
}

// This is for a start or a move. A failure may come from the last sync, once the new file is in
// place. A link is refused.
pub fn write_and_sync(folder: io.Folder, rack: Rack) {
  folder.save("limits", watt_lines.format_limits(rack))
}

// This is for a decision, which has to know whether the collector has its limits. They're in place
// if this returns, and the file is as it was if this fails. So the caller syncs the folder. A link
// is replaced.
pub fn write_without_sync(folder: io.Folder, rack: Rack) {
  claim before io.Folder.rename(target, _, _, _, into) {
    identical(target, folder) and into is none
  }

  draft = ".limits.draft"
  folder.remove(draft, durable: false)

  // The draft gets the permissions of the file that it replaces. Asking for a link's would fail.
  model = if folder.stat("limits")?.kind == :link { draft } else { "limits" }
  folder.stage(model, watt_lines.format_limits(rack), at: draft)
  folder.rename(draft, "limits", durable: false)
}
