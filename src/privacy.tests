// Runs the real main, and looks at who can read the game's files.
import system
import server/scenarios { main_host, run_command, write_file }
import ./games { CommandLine, with_server }
import ./machine { chmod, interrupt, output_of, remove, rename, tree, update, write_files }
import ./main

const group = 0o040
const others = 0o004

fn mode_of(path: Str) -> Int {
  found =
    main_host().run_function(() => { file_details.metadata(system.any_path(path), follow: false) })

  found?.mode else panic("nothing is there")
}

// The read bits of those who can get at a secret, anywhere in the game's folder.
fn readers() -> Int {
  secrets = main_host().run_function(() => io.walk("game", _ => true).filter(entry => {
    entry.stat.kind is :file and io.read_text(entry.path).starts_with("secret")
  }))

  var found = 0
  for secret in secrets {
    var allowed = mode_of("game/{secret.name}") & (group | others)
    for folder in names.folders_above(secret.name) { allowed &= mode_of("game/{folder}") << 2 }
    found |= allowed
  }

  found
}

test "a private folder's file is still private when it's stored or superseded" with scenarios {
  with_server("cfg/net/server", () => {
    expect readers() == (group | others)
    chmod("game/cfg", 0o700)
    _ = output_of("deploy game mods both")
    expect readers() == 0

    update("cfg/net/server", "new")
    _ = output_of("restore game")
    expect readers() == 0
  })
}

table Mode | bits: Int {
  private  | 0o700
  shared   | 0o750
  public   | 0o755
}

const switches: List<CommandLine> = [:deploy_both, :drop_sharp, :drop_retro, :restore]

type Switch = CommandLine where switches.has(it)

// What happens to a game between two switches.
type Mishap = nothing | updated | folder_deleted | folder_renamed | inner_folder_deleted

fn Mishap.befall(self) {
  match self {
    :nothing => {}
    :updated => update("cfg/net/server", "secret, updated")
    :folder_deleted => remove("game/cfg")
    :folder_renamed => rename("game/cfg", "game/cfg.old")
    :inner_folder_deleted => remove("game/cfg/net")
  }
}

test "at no moment of a switch can anyone read a file who couldn't before" (
  outer: Mode,
  inner: Mode,
  mishap: Mishap,
  second: Switch,
  operation: u8,
) with scenarios {
  with_server("cfg/net/server", () => {
    chmod("game/cfg", outer.bits)
    chmod("game/cfg/net", inner.bits)
    before = readers()
    for at, switch in [CommandLine.deploy_both, second, :restore] {
      _ = interrupt(switch.arguments, Int(operation) + 1, () => {
        expect (readers() | before) == before
      })

      expect (readers() | before) == before
      if at == 0 { mishap.befall() }
    }

    expect readers() == before
    expect (mode_of("game/cfg"), mode_of("game/cfg/net")) == (outer.bits, inner.bits)
  })
}

test "any switch closes an older build's store" with scenarios {
  with_server("cfg/net/server", () => {
    chmod("game/cfg", 0o700)
    _ = output_of("deploy game mods both")
    update("cfg/net/server", "secret, updated")
    _ = output_of(each("deploy game mods both", "restore game"))
    for line in tree("game").filter(line => line.starts_with(store) and line.ends_with("/")) {
      chmod("game/{line}", 0o755)
    }

    expect readers() == (group | others)
    has_mods = output_of("status game").starts_with("Deployed")
    _ = output_of(if has_mods { each(switches).arguments } else { "restore game" })
    expect readers() == 0
  })
}

test "a folder that was closed between two deploys comes back closed" with scenarios {
  with_server("cfg/net/server", () => {
    write_files(["game/cfg/motd", "mods/Retro/cfg/motd"])
    write_file("first", "Retro")
    _ = output_of("deploy game mods first")
    chmod("game/cfg", 0o700)
    _ = output_of("deploy game mods both")
    Mishap.folder_deleted.befall()
    _ = simulate(() => run_command("restore game"))
    _ = output_of("restore game")
    expect readers() == 0 and tree("game").has("cfg/net/server = secret")
  })
}

test "a file below a read-only folder can be stored" with scenarios {
  with_server("cfg/net/server", () => {
    chmod("game/cfg", 0o555)
    for switch in switches { _ = output_of(switch.arguments) }
    expect mode_of("game/cfg") == 0o555
  })
}

// The disk has to lose its modes before the game's files are written.
test "a disk that has no modes can still be switched" with scenarios {
  scenarios.run(main.main, autostart: false, files: [("both", "Sharp\nRetro")], () => {
    main_host().edit_disk(disk => { disk.fixed_mode = 0o777 })
    write_files(["game/cfg/server", "mods/Sharp/cfg/server", "mods/Retro/sky"])
    for switch in switches { _ = output_of(switch.arguments) }
    expect tree("game") == ["cfg/", "cfg/server = cfg/server"]
  })
}
