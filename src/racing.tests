// Runs the real main while an update lands in the game.
import io
import server/scenarios { main_host, write_file }
import ./machine { interrupt, output_of, tree, visible_game, write_files }
import ./main

// More file operations than any of these switches has.
const max_operations = 300

fn with_server(scene: fn()) {
  scenarios.run(main.main, autostart: false, files: [("list", "A\nB")], () => {
    write_files(["game/cfg/server", "mods/A/cfg/server", "mods/B/sky"])
    scene()
  })
}

test "a restore works after a file becomes a folder during a deploy" with scenarios {
  with_server(() => {
    operation = each(1..=max_operations)
    was_updated = interrupt("deploy game mods list", operation, () => {
      main_host().run_function(() => io.Folder.open_to_edit("game").remove("cfg/server"))
      write_file("game/cfg/server/main", "new")
    })

    if operation == max_operations { expect not was_updated }
    if not was_updated { return }

    _ = output_of("restore game")
    expect visible_game() == ["cfg/", "cfg/server/", "cfg/server/main = new"]
  })
}
