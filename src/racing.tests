// Runs the real main while an update lands in the game.
import file_details
import io
import sim
import server/scenarios { kill, main_host, run_command, write_file }
import ./machine { interrupt, output_of, tree, visible_game, write_files }
import ./main

// More file operations than any of these switches has.
const max_operations = 300

fn with_server(scene: fn()) {
  scenarios.run(main.main, autostart: false, files: [("list", "A\nB")], () => {
    write_files(["game/cfg/server", "mods/A/cfg/server", "mods/B/sky"])
    scene()
  })
}

test "a restore works after a file becomes a folder during a deploy" with scenarios {
  with_server(() => {
    operation = each(1..=max_operations)
    was_updated = interrupt("deploy game mods list", operation, () => {
      main_host().run_function(() => io.Folder.open_to_edit("game").remove("cfg/server"))
      write_file("game/cfg/server/main", "new")
    })

    if operation == max_operations { expect not was_updated }
    if not was_updated { return }

    _ = output_of("restore game")
    expect visible_game() == ["cfg/", "cfg/server/", "cfg/server/main = new"]
  })
}

// What an update may put in place of a file or a link.
type Arrival = file | link | empty_folder | full_folder

// Puts this at a path in the game's folder, and returns its details.
fn Arrival.land_at(self, path: Str) -> List<Text> {
  main_host().run_function(() => {
    game = io.Folder.open_to_edit("game")
    game.remove(path)
    match self {
      :file => game.save(path, "new")
      :link => file_details.make_symlink_below(game, path, "elsewhere")
      :empty_folder => game.make_folders(path, mode: 0o750)
      :full_folder => {
        for name in ["empty", "fixed"] { game.make_folders("{path}/{name}", mode: 0o750) }
        for name in ["main", "fixed/rules"] { game.save("{path}/{name}", "new") }
        file_details.set_metadata(game, "{path}/fixed", mode: 0o555)
      }
    }

    game.sync_tree()
  })

  details_of(path)
}

// The inode and mode of what's at a path, and of all that's below it.
fn details_of(path: Str) -> List<Text> {
  main_host().run_function(() => {
    game = io.Folder.open_to_read("game")
    game.walk("", _ => true).filter_map(entry => {
      below = try entry.name.strip_prefix(path)
      found = try file_details.metadata_in(game, entry.name)
      "{below} {found.inode} {found.mode}"
    })
  })
}

test "whatever an update brings, and whenever, a restore leaves it whole" with scenarios {
  with_server(() => {
    has_exclusive_renames = each(true, false)
    main_host().edit_disk(disk => { disk.supports_new_renames = has_exclusive_renames })
    command = each("deploy game mods list", "drop game A", "restore game")
    if not command.starts_with("deploy") { _ = output_of("deploy game mods list") }

    (arrival, operation) = (each(Arrival.all), each(1..=max_operations))
    (_, landed) = sim.pause_at_file_operation(
      operation,
      1m,
      () => run_command(command),
      _ => arrival.land_at("cfg/server"),
    )
    if operation == max_operations { expect landed is none }
    if landed is none { return }

    _ = output_of("restore game")
    expect landed == details_of("cfg/server")
  })
}
