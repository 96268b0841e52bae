// Runs the real main, and looks at who can read the game's files.
import system
import server/scenarios { main_host, run_command, write_file }
import ./machine { chmod, interrupt, output_of, remove, rename, tree, update, write_files }
import ./main

const group = 0o040
const others = 0o004

fn with_server(scene: fn()) {
  scenarios.run(main.main, autostart: false, files: [("list", "A\nB")], () => {
    write_files(["mods/A/cfg/net/server", "mods/B/sky"])
    write_file("game/cfg/net/server", "secret")
    scene()
  })
}

fn mode_of(path: Str) -> Int {
  found =
    main_host().run_function(() => { file_details.metadata(system.any_path(path), follow: false) })

  found?.mode else panic("nothing is there")
}

// The read bits of those who can get at a secret, anywhere in the game's folder.
fn readers() -> Int {
  secrets = main_host().run_function(() => io.walk("game", _ => true).filter(entry => {
    entry.stat.kind is :file and io.read_text(entry.path).starts_with("secret")
  }))

  var found = 0
  for secret in secrets {
    var allowed = mode_of("game/{secret.name}") & (group | others)
    for folder in names.folders_above(secret.name) { allowed &= mode_of("game/{folder}") << 2 }
    found |= allowed
  }

  found
}

test "a private folder's file is still private when it's stored or superseded" with scenarios {
  with_server(() => {
    expect readers() == (group | others)
    chmod("game/cfg", 0o700)
    _ = output_of("deploy game mods list")
    expect readers() == 0

    update("cfg/net/server", "new")
    _ = output_of("restore game")
    expect readers() == 0
  })
}

table Mode | bits: Int {
  private  | 0o700
  shared   | 0o750
  public   | 0o755
}

table Switch | arguments: Str {
  deploy     | "deploy game mods list"
  drop_a     | "drop game A"
  drop_b     | "drop game B"
  restore    | "restore game"
}

// What happens to a game between two switches.
type Mishap = nothing | updated | folder_deleted | folder_renamed | inner_folder_deleted

fn Mishap.befall(self) {
  match self {
    :nothing => {}
    :updated => update("cfg/net/server", "secret, updated")
    :folder_deleted => remove("game/cfg")
    :folder_renamed => rename("game/cfg", "game/cfg.old")
    :inner_folder_deleted => remove("game/cfg/net")
  }
}

test "at no moment of a switch can anyone read a file who couldn't before" (
  outer: Mode,
  inner: Mode,
  mishap: Mishap,
  second: Switch,
  operation: u8,
) with scenarios {
  with_server(() => {
    chmod("game/cfg", outer.bits)
    chmod("game/cfg/net", inner.bits)
    before = readers()
    for at, switch in [Switch.deploy, second, Switch.restore] {
      _ = interrupt(switch.arguments, Int(operation) + 1, () => {
        expect (readers() | before) == before
      })

      expect (readers() | before) == before
      if at == 0 { mishap.befall() }
    }

    expect readers() == before
    expect (mode_of("game/cfg"), mode_of("game/cfg/net")) == (outer.bits, inner.bits)
  })
}

test "any switch closes an older build's store" with scenarios {
  with_server(() => {
    chmod("game/cfg", 0o700)
    _ = output_of("deploy game mods list")
    update("cfg/net/server", "secret, updated")
    _ = output_of(each("deploy game mods list", "restore game"))
    for line in tree("game").filter(line => line.starts_with(store) and line.ends_with("/")) {
      chmod("game/{line}", 0o755)
    }

    expect readers() == (group | others)
    has_mods = output_of("status game").starts_with("Deployed")
    _ = output_of(if has_mods { each(Switch.all).arguments } else { "restore game" })
    expect readers() == 0
  })
}

test "a folder that was closed between two deploys comes back closed" with scenarios {
  with_server(() => {
    write_files(["game/cfg/motd", "mods/B/cfg/motd"])
    write_file("first", "B")
    _ = output_of("deploy game mods first")
    chmod("game/cfg", 0o700)
    _ = output_of("deploy game mods list")
    Mishap.folder_deleted.befall()
    _ = simulate(() => run_command("restore game"))
    _ = output_of("restore game")
    expect readers() == 0 and tree("game").has("cfg/net/server = secret")
  })
}

test "a file below a read-only folder can be stored" with scenarios {
  with_server(() => {
    chmod("game/cfg", 0o555)
    for switch in Switch.all { _ = output_of(switch.arguments) }
    expect mode_of("game/cfg") == 0o555
  })
}

test "a disk that has no modes can still be switched" with scenarios {
  scenarios.run(main.main, autostart: false, files: [("list", "A\nB")], () => {
    main_host().edit_disk(disk => { disk.fixed_mode = 0o777 })
    write_files(["game/cfg/server", "mods/A/cfg/server", "mods/B/sky"])
    for switch in Switch.all { _ = output_of(switch.arguments) }
    expect tree("game") == ["cfg/", "cfg/server = cfg/server"]
  })
}
