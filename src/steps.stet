// Takes a plan's steps on the disk. A game's file is only ever renamed, and never over another, so
// it keeps its contents, mode, owner and times. Each kind of step is durable before the next
// begins.
import io
import system
import unix { FileControl }
import ./names {
  folders_above, folders_of, join, key_of, originals_folder, outgoing_folder, parent_of,
  superseded_folder,
}
import ./plan { Plan }
import ./privacy { copy_access, private }
import ./survey { files_below, is_our_link, link_mark }

// A file that a newer one replaced at `path`.
pub data Superseded { path: Text, kept_at: Text }

data Move { from: Text, to: Text }

// A link that can't be moved to the store gets this name, with a number, before it's deleted.
const aside_name = ".modlayer-outgoing-"

// Nothing is deleted but a link of ours that has been moved from its place, or the store's name for
// a file that's also at its own place in the game.
spec fn may_delete(removed: Str) -> Bool {
  (last is_our_link(path: removed) returned true
      and (removed.starts_with("{outgoing_folder}/") or is_aside(removed)))
    or (last is_same_file(held: removed, path: place) returned true
      and (removed == "{originals_folder}/{place}" or removed == "{outgoing_folder}/{place}"))
}

// Whether this is the spare name that was just chosen.
spec fn is_aside(path: Str) -> Bool { last first_free returned aside and aside == path }

spec fn is_in_store(path: Str) -> Bool { path.starts_with(".modlayer/") }

// Whether this is a name of modlayer's own, at which no update puts a file.
pub spec fn is_ours(path: Str) -> Bool { is_in_store(path) or is_aside(path) }

pub fn apply(game: io.Folder, plan: Plan) -> List<Superseded> {
  claim before io.Folder.remove(_, removed, _) { may_delete(removed) }

  // Outside the store, only what the plan names is moved, removed or linked.
  claim before io.Folder.rename_new(_, from, to, _, _) {
    is_in_store(from) or (is_aside(from) and plan.unlink.has(to))
  }

  claim before io.Folder.rename(_, from, to, _, _) {
    last io.Folder.exists(path: to) returned false
      and ((plan.store.has(from) and to == "{originals_folder}/{from}")
        or (plan.unlink.has(from) and (to == "{outgoing_folder}/{from}" or is_aside(to))))
  }

  claim before io.Folder.remove_folder_if_empty(_, folder, _) {
    is_in_store(folder) or plan.remove_folders.has(folder)
  }

  claim before make_link(_, path, target) { plan.link.get(path) == target }

  // No link is left out.
  claim if succeeds {
    every wanted, _ in plan.link { make_link(path: wanted) returned _ }
  }

  var superseded = supersede(game, originals_folder, plan.supersede)
  superseded += unlink(game, plan.unlink)
  move_all(game, plan.return_mislaid.map(path => Move {
    from: "{originals_folder}/{path}",
    to: path,
  }))

  // An empty folder could be in the way of a file to be stored. The others still hold originals,
  // and remember who could enter the game's folders, which may now have to be made again.
  stored_folders = prune(game, originals_folder)

  for folder in plan.remove_folders { _ = game.remove_folder_if_empty(folder, durable: false) }
  game.sync_all(parents_of(plan.remove_folders))

  make_game_folders(game, plan.make_folders, stored_folders)
  store_all(game, plan.store)
  move_all(game, plan.put_back.map((path, home) => Move {
    from: "{originals_folder}/{path}",
    to: home,
  }))

  _ = prune(game, originals_folder)

  for path, target in plan.link { make_link(game, path, target) }
  game.sync_all(parents_of(plan.link.keys()))

  superseded
}

// A folder that originals were stored from gets the access of its copy among `stored_folders`, and
// is private until it has that. Each of `folders` comes after those above it.
fn make_game_folders(game: io.Folder, folders: [Text], stored_folders: [Text]) {
  models = Map.of(stored_folders, folder => (key_of(folder), "{originals_folder}/{folder}"))
  for folder in folders {
    if game.stat(folder)?.kind == :folder { continue }

    if models.get(key_of(folder)) is some(model) {
      game.make_folders(folder, mode: private, durable: false)
      copy_access(game, model, folder)
    } else {
      game.make_folders(folder, durable: false)
    }
  }

  game.sync_all(parents_of(folders))
}

fn store_all(game: io.Folder, files: [Text]) {
  moves = files.map(path => Move { from: path, to: "{originals_folder}/{path}" })
  make_private_destinations(game, moves)

  // The store's folders remember who could enter the game's, in case those have to be made again.
  folders = folders_of(files)
  for folder in folders { copy_access(game, folder, "{originals_folder}/{folder}") }
  game.sync_all(folders.map(folder => "{originals_folder}/{folder}"))

  for move in moves {
    match take_out(game, move.from, move.to) {
      :taken => {}
      :now_a_folder => fail game.error(move.from, :is_folder)  // The mod's link can't go there.
    }
  }

  sync_moves(game, moves)
}

type TakeOut = taken | now_a_folder

// Moves a file or a link from the game to a name of ours. If an update has just made it a folder,
// that goes straight back.
fn take_out(game: io.Folder, path: Str, to: Str) -> TakeOut {
  // On a disk like NFS, `rename_new` takes two steps, and would delete a file that came between
  // them.
  if game.exists(to) { fail game.error(to, :exists) }
  game.rename(path, to, durable: false)

  if game.stat(to)?.kind != :folder { return :taken }

  game.rename_new(to, path)
  :now_a_folder
}

// Moves these paths out of one of the store's folders, to be kept with the superseded files.
fn supersede(game: io.Folder, folder: Str, paths: [Text]) -> List<Superseded> {
  batch = first_free(game, "{superseded_folder}/")
  var superseded = List<Superseded>(), spare_names = List<Text>()
  for path in paths {
    // A power cut during a move can leave one file with both names, which is no update.
    held = "{folder}/{path}"
    if is_same_file(game, held, path) {
      game.remove(held, durable: false)
      spare_names.push(held)
    } else {
      superseded.push(Superseded { path, kept_at: "{batch}/{path}" })
    }
  }

  game.sync_all(parents_of(spare_names))
  move_all(game, superseded.map(file => Move { from: "{folder}/{file.path}", to: file.kept_at }))
  superseded
}

// Adds the lowest number that makes `prefix` a path with nothing at it.
fn first_free(game: io.Folder, prefix: Str) -> Text {
  var number = 1
  while game.exists("{prefix}{number}") { number += 1 }
  "{prefix}{number}"
}

fn is_same_file(game: io.Folder, held: Str, path: Str) -> Bool {
  // Both names were found to lead to one inode. Looking alike isn't enough.
  claim if succeeds and result {
    any io.Folder.stat(_, first) returned some(stored) {
      first == held and any io.Folder.stat(_, second) returned some(current) {
        second == path and current.device == stored.device and current.inode == stored.inode
      }
    }
  }

  // An update may have turned a folder above `path` into a link.
  in_game = game.stat(path) catch io.Error { reason: :link, .. } { return false }
  in_game is not none and in_game == game.stat(held)
}

// An updater may replace a link at any moment, and Linux can't delete a name only if it's a link.
// So each is first moved out of the updater's reach, and then looked at again.
fn unlink(game: io.Folder, links: [Text]) -> List<Superseded> {
  moves = links.map(path => Move { from: path, to: "{outgoing_folder}/{path}" })
  make_private_destinations(game, moves)
  for move in moves {
    // If a folder has replaced the link, the link is gone, and that's all that's needed here.
    _ = take_out(game, move.from, move.to) catch io.Error { reason: :cross_device, .. } {
      unlink_in_own_folder(game, move.from)
    }
  }

  sync_moves(game, moves)
  clear_outgoing(game)
}

// For a link that's on another file system than the store.
fn unlink_in_own_folder(game: io.Folder, link: Str) {
  // Looking first keeps an update's file from being left under the other name by a kill.
  if not is_our_link(game, link) { return }

  aside = first_free(game, join(parent_of(link), aside_name))
  if take_out(game, link, aside) is :now_a_folder { return }

  if is_our_link(game, aside) {
    game.remove(aside, durable: false)
  } else {
    game.rename_new(aside, link, durable: false)
  }
}

// Deletes the outgoing links, and gives anything else among them back to the game.
pub fn clear_outgoing(game: io.Folder) -> List<Superseded> {
  claim before io.Folder.remove(_, removed, _) { may_delete(removed) }

  var deleted = List<Text>(), returning = Set<Text>(), replaced = List<Text>()
  for path in files_below(game, outgoing_folder) {
    held = "{outgoing_folder}/{path}"
    if is_our_link(game, held) {
      game.remove(held, durable: false)
      deleted.push(held)
    } else if highest_free(game, path) is some(free) {
      returning.add(free)  // It may be an update's folder, which has to go back whole.
    } else {
      replaced.push(path)
    }
  }

  game.sync_all(parents_of(deleted))
  move_all(game, returning.keys().map(path => Move { from: "{outgoing_folder}/{path}", to: path }))
  superseded = supersede(game, outgoing_folder, replaced)
  _ = prune(game, outgoing_folder)
  superseded
}

// Returns the highest name that's missing on the way to `path`, or none if something is in the way.
fn highest_free(game: io.Folder, path: Str) -> Text? {
  for folder in reverse folders_above(path) {
    stat = game.stat(folder) else return folder
    if stat.kind is not :folder { return none }
  }

  if game.exists(path) { none } else { path }
}

// An ordinary link could only lead to a place that this program may edit, and it may not edit mods.
fn make_link(game: io.Folder, path: Str, target: Str) {
  marked = system.raw_name_bytes("{link_mark}{target}")
  game.with_parent(path, (parent, name) => {
    outcome = FileControl.any_link_in(marked, parent.handle, system.raw_name_bytes(name))
    if outcome is :failed(reason) { fail reason }
  })
}

fn move_all(game: io.Folder, moves: [Move]) {
  make_private_destinations(game, moves)
  for move in moves { game.rename_new(move.from, move.to, durable: false) }
  sync_moves(game, moves)
}

// A file may be leaving a folder that kept others from reading it, so a new folder for it lets in
// only its owner. That matters even in the store, which can't always be closed. The game's folders
// are already there, unless an update has removed one during this switch.
fn make_private_destinations(game: io.Folder, moves: [Move]) {
  var changed = Set<Text>()
  for folder in parents_of(moves.map(move => move.to)) {
    if game.stat(folder)?.kind == :folder { continue }
    game.make_folders(folder, mode: private, durable: false)
    changed.extend(folders_above(folder) + [""])
  }

  game.sync_all(changed.keys())
}

// The new names are synced first, so that a power cut can't leave a file with neither name.
fn sync_moves(game: io.Folder, moves: [Move]) {
  game.sync_all(parents_of(moves.map(move => move.to)))
  game.sync_all(parents_of(moves.map(move => move.from)))
}

// Removes the folders of a tree that have no file below them, including its top. Returns the
// others, by their paths below `top`, which saves walking the tree again.
fn prune(game: io.Folder, top: Str) -> List<Text> {
  if not game.exists(top) { return [] }

  var kept = List<Text>()
  for entry in reverse game.walk(top, _ => true) {
    if entry.stat.kind is not :folder { continue }
    if not game.remove_folder_if_empty("{top}/{entry.name}", durable: false) {
      kept.push(entry.name)
    }
  }

  _ = game.remove_folder_if_empty(top, durable: false)
  kept
}

fn parents_of(paths: [Text]) -> List<Text> {
  var parents = Set<Text>()
  for path in paths { parents.add(parent_of(path)) }
  parents.keys()
}
