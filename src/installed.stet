// Looks at the mods as they are now, by the absolute paths that the record and the links hold.
// Nothing here fails, since a restore has to work whatever has become of them.
import file_details
import io
import system
import ./ranking { Stamp }

// Returns none unless there's a regular file that can be looked at. Links on the way to it are
// followed, as they are when the game reads it.
pub fn stamp_at(target: Str) -> Stamp? {
  file = try (file_details.metadata(system.any_path(target), follow: false) catch _ { none })
  if file.kind is :file { Stamp(file.size, file.modified) } else { none }
}

// Whether the disk says that there's no regular file. An error shows nothing of the kind.
pub fn is_known_missing(target: Str) -> Bool {
  found = file_details.metadata(system.any_path(target), follow: false) catch _ { return false }
  found?.kind != :file
}

// A disk that isn't mounted leaves an empty folder, or none.
pub fn has_anything(library: Str) -> Bool {
  installed = io.list_names(system.any_path(library)) catch _ { return false }
  not installed.is_empty()
}

// Whether a mod's folder can be listed, and has no file but these.
pub fn has_only(folder: Str, files: Set<Text>) -> Bool {
  entries = io.walk(system.any_path(folder), _ => true) catch _ { return false }
  entries.all(entry => entry.stat.kind is :folder or files.has(entry.name))
}
