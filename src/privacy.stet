// A file's folders decide who can read it as much as its own mode does, and a move leaves them
// behind.
import file_details
import io
import ./names { store }

// The mode of a folder that only its owner can enter.
pub const private = 0o700

fn is_private(mode: Int) -> Bool { (mode & 0o077) == 0 }

// Older builds left the store open to everyone.
pub fn close_store(game: io.Folder) {
  found = file_details.metadata_in(game, store) else return
  if is_private(found.mode) { return }

  // It may be another user's, or on a disk with no modes, which may give any error. What this
  // switch moves is still safe, since each folder in the store is private, or like the game's.
  file_details.set_metadata(game, store, mode: private) catch _ { return }
  game.sync_all([store])
}

// Lets into the folder `to` those who can enter `from`, or else only its owner.
pub fn copy_access(game: io.Folder, from: Str, to: Str) {
  (model, folder) = (game.subfolder(from), game.subfolder(to))
  wanted = file_details.metadata_of(model)
  {
    // Files are about to be moved into it, so it can't be read-only.
    mode = if file_details.copy_permissions(model, folder) {
      wanted.mode | private
    } else {
      private
    }

    file_details.set_metadata(folder, mode: mode)
  } catch e {
    // A disk with no modes refuses, which only matters if the folder is left too open.
    found = file_details.metadata_of(folder)
    is_alike = found.mode == wanted.mode and found.group == wanted.group
    if not is_alike and not is_private(found.mode) { fail e }
  }
}
