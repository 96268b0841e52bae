// The little that can't be read off the game's folder, which is saved in its store.
import file_trees
import io
import json { Json }
import ./names { folders_of, has_key, join, key_of, originals_folder, outgoing_folder, store }
import ./privacy { private }
import ./ranking { Mod, Source, is_in_any }

const record_file = ".modlayer/record.json"

// What the player asked for. With no mods, it's the original game.
pub data Goal {
  library: Text = "",     // the absolute path of the mods folder
  mods: List<Text> = [],  // highest rank first
  winners: Map<Text, Source> = Map(),
  // The files that a drop may uncover, highest rank first. Older builds saved none.
  overridden: List<Source>? = none,
}

pub fn Goal.of(library: Str, mods: [Mod]) -> Goal {
  claim identical(result.winners, ranking.winners(mods))

  // Every file that a mod supplies is remembered, whether or not it wins, and no other is.
  claim every file: Source { result.has_file(file) == is_in_any(mods, file) }
  claim result.is_ranked()

  winners = ranking.winners(mods)
  overridden = ranking.overridden(mods, winners)
  Goal { library, mods: mods.map(mod => mod.name), winners, overridden }
}

pub fn Goal.target_of(self, file: Source) -> Text { "{@library}/{file.in_library()}" }

pub spec fn Goal.has_file(self, file: Source) -> Bool {
  (any _, winner in @winners { winner == file }) or (@overridden is some(files) and files.has(file))
}

// Whether each file's path has a winner, whose mod the file's own doesn't outrank.
pub spec fn Goal.is_ranked(self) -> Bool {
  every file: Source {
    if @has_file(file) {
      any key, winner in @winners {
        has_key(file.in_game(), key) and is_no_lower(@mods, winner.mod, file.mod)
      }
    }
  }
}

// The list refuses a mod that's repeated, so each has one rank.
spec fn is_no_lower(order: [Text], mod: Text, other: Text) -> Bool {
  any rank in 0..order.size {
    order[rank] == mod and any later in rank..order.size { order[later] == other }
  }
}

pub data Record {
  goal: Goal = Goal {},
  made_folders: Set<Text> = Set(),  // their keys
  is_finished: Bool = true,
  // The folders that may have our links or stored originals, spelled as on the disk. Older builds
  // saved none.
  link_folders: Set<Text>? = none,
  mislaid: List<Text> = [],  // the folders that a half-made switch was to bring back whole
}

pub Record is Json { is_saved = true }

pub fn Record.has_links_in(self, folder: Text) -> Bool {
  @link_folders is some(folders) and folders.has(folder)
}

// The keys of those folders. In an older build's record, they're the ones that the goal needs, and
// for the goal that a half-made switch was leaving, the ones that were made.
pub fn Record.link_folder_keys(self) -> Set<Text> {
  if @link_folders is some(folders) { return Set.of(folders.map(key_of)) }

  needed = folders_of(@goal.winners.keys())
  if @is_finished { needed } else { needed.union(@made_folders) }
}

pub data Damaged { cause: json.Error }

pub Damaged is Shown {
  fn text(self) -> LogLine {
    "can't read .modlayer/record.json ({@cause}); delete that one file, and then restore"
  }
}

pub fn Record.load(game: io.Folder) -> Record {
  saved = game.read(record_file) catch io.Error { reason: :missing, .. } {
    // A store has no record just before a first switch, at the very end of a restore, or because a
    // damaged one was deleted. In each case, what's left to do is a restore.
    return Record { is_finished: not has_leftovers(game) }
  }

  json.decode_saved<Record>(saved) catch cause { fail Damaged { cause } }
}

// Whether a restore would clear away the store, or anything in it.
fn has_leftovers(game: io.Folder) -> Bool {
  if not game.exists(store) { return false }

  listed = game.list_names(store)
  listed.is_empty() or listed.any(name => {
    path = join(store, name)
    path == originals_folder or path == outgoing_folder or file_trees.is_unfinished(name)
  })
}

pub fn Record.save(self, game: io.Folder) {
  game.make_folders(store, mode: private)
  game.save(record_file, json.encode(self))
}

// Removes the record, and the store too unless it has superseded files.
pub fn forget(game: io.Folder) {
  // Only the record is deleted, and what a killed save of it left behind.
  claim before io.Folder.remove(_, removed, _) {
    removed == record_file or any io.Folder.list_names(_, _) returned listed {
      any name in listed {
        file_trees.is_unfinished(name) and removed == "{store}/{name}"
      }
    }
  }

  if not game.exists(store) { return }

  for name in game.list_names(store) {
    if file_trees.is_unfinished(name) { game.remove("{store}/{name}") }
  }

  game.remove(record_file)
  _ = game.remove_folder_if_empty(store)
}
