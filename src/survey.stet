// Looks at what's in a game's folder now. Every command starts from this and not from what an
// earlier run meant to do, since that run may have been killed, or the game updated.
import file_details
import io
import system
import ./names { last_name_of, originals_folder, outgoing_folder, parent_of, store }

// Every link of ours has this before its absolute target. It doesn't change where the link leads,
// but tells it from the game's own links, and from one that the player made to the same file.
pub const link_mark = "/././."

// Every path is spelled as it is on the disk, and a folder comes before those in it.
pub data Survey {
  links: Map<Text, Text> = Map(),  // our links, each with the absolute path of a mod's file
  files: List<Text> = [],          // all else that isn't a folder, even a link of the game's
  other_links: Set<Text> = Set(),  // those of `files` that are symbolic links
  folders: Set<Text> = Set(),
  stored: List<Text> = [],  // the displaced originals
  stored_links: Set<Text> = Set(),  // those that are symbolic links
  vacant: Set<Text> = Set(),  // those whose folder is there, with at most our link in their place
  stored_folders: List<Text> = [],  // the folders among the displaced originals
  outgoing: List<Text> = [],  // what a killed switch had taken from the game, but not yet deleted
  mislaid: List<Text> = [],  // the stored folders that mislaid.stet has since listed as the game's
}

// Two deployments that overlapped would each take the other's links for their own.
pub type Overlap = inner_store(Text) | link_without_store(Text)

pub Overlap is Shown {
  fn text(self) -> LogLine {
    match self {
      :inner_store(path) =>
        "{path} is another deployment's; restore that one, and if this remains, move it out"
      :link_without_store(path) =>
        "{path} is a mod's link, but there's no .modlayer here; is the game a folder above this?"
    }
  }
}

pub fn Survey.of(game: io.Folder) -> Survey {
  var survey = Survey { outgoing: files_below(game, outgoing_folder) }
  has_store = game.exists(store)
  for entry in game.walk("", folder => folder != store) {
    path = entry.name
    if path == store { continue }
    if last_name_of(path) == store { fail Overlap.inner_store(path) }

    if entry.stat.kind is :link and marked_target(game, path) is some(target) {
      if not has_store { fail Overlap.link_without_store(path) }
      survey.links[path] = target
    } else if entry.stat.kind is :folder {
      survey.folders.add(path)
    } else {
      survey.files.push(path)
      if entry.stat.kind is :link { survey.other_links.add(path) }
    }
  }

  for entry in entries_below(game, originals_folder) {
    path = entry.name
    if entry.stat.kind is :folder {
      survey.stored_folders.push(path)
    } else {
      survey.stored.push(path)
      if entry.stat.kind is :link { survey.stored_links.add(path) }
      if survey.is_vacant(game, path) { survey.vacant.add(path) }
    }
  }

  survey
}

// Whether a path's folder is in the game, with at most our link at that path.
pub fn Survey.is_vacant(self, game: io.Folder, path: Str) -> Bool {
  if @links.has(path) { return true }

  // Only the disk knows whether a name in another case is in the way.
  (not path.has('/') or @folders.has(parent_of(path))) and not game.exists(path)
}

pub fn is_our_link(game: io.Folder, path: Str) -> Bool {
  // This very path was read as a link, and its target has the mark.
  claim if succeeds and result {
    any file_details.link_target_in(_, link) returned target {
      link == path and system.decode_file_name(target).starts_with("/./././")
    }
  }

  game.stat(path)?.kind == :link and marked_target(game, path) is not none
}

// Returns where a link leads, or none if it isn't one of ours.
fn marked_target(game: io.Folder, link: Str) -> Text? {
  written = system.decode_file_name(file_details.link_target_in(game, link))
  target = try written.strip_prefix(link_mark)
  if target.starts_with("/") { target } else { none }
}

// Lists all but the folders in a tree, which may not have been made yet.
pub fn files_below(game: io.Folder, folder: Str) -> List<Text> {
  entries_below(game, folder)
    .filter(entry => entry.stat.kind is not :folder)
    .map(entry => entry.name)
}

fn entries_below(game: io.Folder, folder: Str) -> List<io.Entry> {
  if not game.exists(folder) { return [] }
  game.walk(folder, _ => true)
}
