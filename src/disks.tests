// Runs the real main on games with mounts and read-only folders, and on disks that lack features.
import server/scenarios { main_host, power_loss, read_file, run_command, write_file }
import ./games { add_dlc, with_game }
import ./machine {
  Arrival, chmod, interrupt_anywhere, output_of, remove, tree, update, visible_game,
}

test "a link in a folder that's on another disk can be removed" with scenarios {
  with_game(() => {
    write_file("game/Dlc/map", "game map")
    write_file("mods/Sharp/dlc/extra", "sharp extra")
    main_host().edit_disk(disk => disk.mount("game/Dlc"))
    original = tree("game")
    _ = output_of("deploy game mods sharp")
    expect visible_game().has("Dlc/extra -> sharp extra")

    _ = output_of("restore game")
    expect tree("game") == original
  })
}

table GameFolder | path: Str {
  data           | "game/Data"
  dlc            | "game/Dlc"
}

type Quirk =
  | mounted(GameFolder)
  | read_only(GameFolder)
  | no_links
  | no_exclusive_renames
  | ignores_case

fn Quirk.impose(self) {
  match self {
    :mounted(folder) => main_host().edit_disk(disk => disk.mount(folder.path))
    :read_only(folder) => chmod(folder.path, 0o555)
    :no_links => main_host().edit_disk(disk => { disk.supports_links = false })
    :no_exclusive_renames => main_host().edit_disk(disk => { disk.supports_new_renames = false })
    :ignores_case => main_host().edit_disk(disk => { disk.ignores_case = true })
  }
}

type ListName = sharp | retro | both

test "whatever a disk lets a deploy do, it lets a restore undo" (
  quirks: List<Quirk>,
  lists: List<ListName>,
) with scenarios {
  with_game(() => {
    add_dlc()
    for quirk in quirks { quirk.impose() }
    original = tree("game")
    for list in lists { _ = run_command("deploy game mods {list.name}") }

    _ = output_of("restore game")
    expect tree("game") == original
  })
}

test "a restore that removes links from another disk can be interrupted" with scenarios {
  with_game(() => {
    add_dlc()
    Quirk.mounted(:dlc).impose()
    original = tree("game")
    _ = output_of("deploy game mods sharp")
    if simulate(() => run_command("restore game").exit_code) != 0 { _ = output_of("restore game") }

    power_loss()
    expect tree("game") == original
  })
}

test "an update on another disk in the middle of a switch is kept" with scenarios {
  with_game(() => {
    add_dlc()
    Quirk.mounted(:dlc).impose()
    _ = output_of("deploy game mods retro")
    updated = interrupt_anywhere("restore game", () => update("Dlc/EXTRA", "new"))
    if updated is not none { expect tree("game/Dlc") == ["EXTRA = new", "map = game map"] }
  })
}

test "on a disk that ignores case, anything of an original's name takes its place" with scenarios {
  with_game(() => {
    Quirk.ignores_case.impose()
    _ = output_of("deploy game mods sharp")
    remove("game/Data/Sky.dds")
    each(Arrival.all).land_at("game", "Data/SKY.DDS")

    _ = output_of("restore game")
    expect read_file("game/.modlayer/superseded/1/Data/Sky.dds") == "game sky"
  })
}
