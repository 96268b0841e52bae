// Mods for tests that need no disk.
import ./ranking { Mod, Source }

pub fn plain_mod(name: Str, paths: [Text]) -> Mod {
  Mod(name, paths.map(path => Source { mod: name, path }))
}

pub fn placed_mod(name: Str, path: Str, placed_at: Str) -> Mod {
  Mod(name, [Source { mod: name, path, placed_at }])
}
