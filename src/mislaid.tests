// Runs the real main on a game whose store has an update's folder among the originals.
import server/scenarios { kill, remove_file, write_file }
import ./games { with_server }
import ./machine {
  Arrival, details_of, expect_refusal, interrupt_anywhere, move_and_link, moved_message, output_of,
  remove, tree, update, visible_game, write_files,
}
import ./main

// Deploys as an older build did, if the file became this folder just before it was stored.
fn deploy_over(folder: Arrival) -> List<Text> {
  _ = output_of("deploy game mods both")
  folder.land_at("game", ".modlayer/originals/cfg/server")
  details_of(".modlayer/originals/cfg/server")
}

test "a mislaid folder clashes with the mod's file, and comes back whole" with scenarios {
  with_server("cfg/server", () => {
    landed = deploy_over(each(:empty_folder, :full_folder))
    if each(false, true) { remove("game/cfg/server") }

    clash = `"Sharp/cfg/server" is a file, but cfg/server needs a folder there`
    for command in ["status game", "deploy game mods both", "drop game Retro"] {
      expect_refusal(command, clash)
    }

    expect output_of(each("restore game", "drop game Sharp")).contains("0 stored, 1 put back.")
    expect details_of("cfg/server") == landed
  })
}

test "a mislaid folder comes back without the record, or without the mods" with scenarios {
  with_server("cfg/server", () => {
    landed = deploy_over(:full_folder)
    remove_file(each("game/.modlayer/record.json", "mods/Sharp/cfg/server"))
    _ = output_of("restore game")
    expect details_of("cfg/server") == landed
  })
}

test "an older build's mislaid folder comes back without its link or the mods" with scenarios {
  scenarios.run(main.main, autostart: false, files: [("game/cfg/motd", "hello")], () => {
    write_file(
      "game/.modlayer/record.json",
      `{"goal":{"library":"/no-such-mods","mods":["A"],`
        + `"winners":{"cfg/server":{"mod":"A","path":"cfg/server"}}},`
        + `"made_folders":[],"is_finished":true}`,
    )
    for name in ["main", "rules"] {
      write_file("game/.modlayer/originals/cfg/server/{name}", "new")
    }

    expect output_of("restore game")
      == "Links: 0 made, 0 removed. Originals: 0 stored, 1 put back.\nNo mods are deployed.\n"
    expect tree("game/cfg")
      == ["motd = hello", "server/", "server/main = new", "server/rules = new"]
  })
}

test "a mislaid folder survives any kill, even of a deploy that adds to it" with scenarios {
  with_server("cfg/server", () => {
    landed = deploy_over(each(:empty_folder, :full_folder))
    write_files(["mods/Other/cfg/server/main"])
    write_file("other", "Other")
    expect output_of("preview game mods other").contains("\nput back cfg/server/\n")

    _ = interrupt_anywhere(each("restore game", "deploy game mods other"), kill)

    for command in ["recover game", "restore game"] { _ = output_of(command) }
    expect details_of("cfg/server") == landed
  })
}

test "a folder that's really moved is refused, even with one stored below it" with scenarios {
  with_server("cfg/server", () => {
    _ = deploy_over(each(:empty_folder, :full_folder))
    move_and_link("game/cfg", "elsewhere", "game/cfg", "/here/elsewhere")
    expect_refusal("restore game", moved_message("cfg"))
  })
}

test "a folder that a file superseded isn't taken for an update's" with scenarios {
  with_server("cfg/server", () => {
    _ = output_of("deploy game mods both")
    remove("game/cfg")
    name = each("cfg", "CFG")
    update(name, "new")
    write_files(["mods/Other/cfg"])
    write_file("other", "Other")
    _ = interrupt_anywhere("deploy game mods other", kill)

    for command in ["recover game", "restore game"] { _ = output_of(command) }
    expect visible_game() == ["{name} = new"]
  })
}
