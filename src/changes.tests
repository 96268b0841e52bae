// Runs the real main after a deployed mod's files have changed or gone missing.
import io
import system
import server/scenarios { main_host, remove_file, run_command, write_file }
import ./games { earlier_record, sharp_over_retro, with_game }
import ./machine { Arrival, change_advice, chmod, expect_refusal, output_of, rename, symlink, tree }
import ./main

fn with_sharp_over_retro(scene: fn()) {
  files: List<(Str, [u8])> = [
    ("game/Data/Sky.dds", "plain\n"),
    ("mods/Sharp/data/sky.dds", "sharp\n"),
    ("mods/Sharp/data/new.dds", "new\n"),
    ("mods/Retro/DATA/SKY.DDS", "retro\n"),
    ("list.txt", "Sharp\nRetro\n"),
  ]
  scenarios.run(main.main, autostart: false, files: files, () => {
    expect output_of("deploy game mods list.txt")
      == "Links: 2 made, 0 removed. Originals: 1 stored, 0 put back.\n{sharp_over_retro}"
    scene()
  })
}

test "a winning file that has changed is named until the next deploy" with scenarios {
  with_sharp_over_retro(() => {
    write_file("mods/Retro/DATA/SKY.DDS", "retro, edited\n")
    expect output_of("status game") == sharp_over_retro

    write_file("mods/Sharp/data/sky.dds", "patched sky\n")
    write_file("mods/Sharp/data/new.dds", "patched new\n")
    write_file("mods/Bad/data", "a file\n")
    write_file("bad.txt", "Bad\nSharp\n")
    expect_refusal(
      "deploy game mods bad.txt",
      `"Bad/data" is a file, but Data needs a folder there`,
    )

    new_line = "Sharp/data/new.dds has changed since it was deployed.\n"
    sky_lines = "Sharp/data/sky.dds has changed since it was deployed.\n{change_advice}"
    expect output_of("status game") == new_line + sky_lines + sharp_over_retro
    expect output_of("deploy game mods list.txt")
      == new_line
        + sky_lines
        + "Links: 0 made, 0 removed. Originals: 0 stored, 0 put back.\n{sharp_over_retro}"
    expect output_of("status game") == sharp_over_retro

    write_file("mods/Sharp/data/sky.dds", "patched once more\n")
    expect output_of("restore game")
      == sky_lines
        + "Links: 0 made, 2 removed. Originals: 0 stored, 1 put back.\nNo mods are deployed.\n"
    expect output_of("status game") == "No mods are deployed.\n"
  })
}

test "with the mods folder gone, the status names its files, and a restore works" with scenarios {
  with_sharp_over_retro(() => {
    rename("mods", "renamed")
    expect output_of("status game") == """
      Sharp/data/new.dds is missing. Deploy again.
      Sharp/data/sky.dds is missing. Deploy again.
      Deployed: Sharp > Retro

      """
    expect output_of("restore game")
      == "Links: 0 made, 2 removed. Originals: 0 stored, 1 put back.\nNo mods are deployed.\n"
    expect tree("game") == ["Data/", "Data/Sky.dds = plain\n"]
  })
}

type Fate = deleted | emptied | overwritten | looped | locked | linked_back

fn Fate.befall(self, path: Str) {
  if self is not :locked { rename(path, "elsewhere") }
  match self {
    :deleted => {}
    :emptied => main_host().run_function(() => io.make_folders(system.any_path(path)))
    :overwritten => write_file(path, "another file")
    :looped => symlink("/here/{path}", path)
    :locked => chmod(path, 0)
    :linked_back => symlink("/here/elsewhere", path)
  }
}

test "whatever becomes of the mods, the status says so, and a restore works" with scenarios {
  with_game(() => {
    original = tree("game")
    _ = output_of("deploy game mods sharp")
    oak = "Sharp/data/Trees/oak.nif"
    path = each("mods", "mods/Sharp", "mods/Sharp/data/Trees", "mods/{oak}")
    fate = each(Fate.all)
    fate.befall(path)

    is_file = path.ends_with(oak)
    is_changed = is_file and fate is :overwritten
    is_there = if is_file { fate is :overwritten | :locked } else { fate is :linked_back }
    status = output_of("status game")
    expect status.contains("{oak} is missing.") == not is_there
    expect status.contains("{oak} has changed") == is_changed

    expect output_of("restore game").contains("{oak} has changed") == is_changed
    expect tree("game") == original
  })
}

test "a status that ends with a clash still names the changed files" with scenarios {
  with_sharp_over_retro(() => {
    write_file("mods/Sharp/data/sky.dds", "patched sky\n")
    Arrival.full_folder.land_at("game", "Data/NEW.DDS")
    outcome = run_command("status game")
    expect outcome.exit_code == 1 and outcome.stderr.contains("needs a folder there")
    expect outcome.stdout
      == "Sharp/data/sky.dds has changed since it was deployed.\n{change_advice}"
  })
}

test "changed and missing files are each in the order of their printed paths" with scenarios {
  with_game(() => {
    paths = ["B", "a", "a b", "z", "\u{1b}"].map(name => "Retro/{name}")
    for path in paths { write_file("mods/{path}", "") }
    _ = output_of("deploy game mods retro")
    is_removed = each(false, true)
    for path in paths {
      if is_removed { remove_file("mods/{path}") } else { write_file("mods/{path}", "patched") }
    }

    ending = if is_removed {
      "is missing. Deploy again."
    } else {
      "has changed since it was deployed."
    }

    expect output_of("status game").lines().first_items(5).map(line => "{line}")
      == ["B", "a", "a b", "z", "\u{fffd}"].map(name => "Retro/{name} {ending}")
  })
}

test "a game that an earlier build deployed has no changed files until it's deployed again"
    with scenarios {
  with_game(() => {
    _ = output_of("deploy game mods sharp")
    write_file("game/.modlayer/record.json", earlier_record)
    write_file("mods/Sharp/data/sky.DDS", "patched")
    remove_file("mods/Sharp/data/Trees/oak.nif")
    expect output_of("status game") == """
      Sharp/data/Trees/oak.nif is missing. Deploy again.
      Deployed: Sharp
      The game has changed since. Deploying again would:
        unlink Data/Trees/oak.nif
        remove Data/Trees/

      """
    expect output_of("deploy game mods sharp").starts_with("Links: ")

    write_file("mods/Sharp/data/sky.DDS", "patched again")
    expect output_of("status game")
      == "Sharp/data/sky.DDS has changed since it was deployed.\n{change_advice}Deployed: Sharp\n"
  })
}
