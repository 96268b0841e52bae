# Reviews

## 2027-01-08, at 90a7b36

### Tried
All with the built program, on real disks.
- About 12,000 random histories of deploys, drops, restores and game updates, with 15,000 real kills at chosen system calls, each followed by `recover`. Links, status, kept originals and untouched mods were right in each. Dropping every mod in a random order matched a restore in all 7,800 comparisons.
- Odd names (not UTF-8, control characters, a leading `-`, glob characters), lists with a byte-order mark or from a pipe, folders reached through links, one game inside another, a record cut short, a full disk, three drops at once, and an older build's game.
- 2,000 mods with 200,000 files. A deploy or a drop took 4 to 7 s, and a restore 21 s. A preview with 2,000 skips on all of those files took 26 s.
- Mods whose files went missing after the deploy, which found both bugs.

Not tried: power cuts, mounts in the game, disks that ignore case, and unreadable folders.

### Bugs
Neither loses a file. Both start from this:

    mkdir -p game mods/A mods/B
    echo plain > game/sea; echo a > mods/A/sky; echo b > mods/B/sea
    printf 'A\nB\n' > list
    modlayer deploy game mods list
    rm mods/B/sea                           # B loses a file
    rm game/sea; echo updated > game/sea    # verifying the game replaces the dead link

**1. A drop replaces a working game file with a dead link, and doesn't warn.** Run `modlayer drop game A`.
- Right: `game/sea` still reads `updated`, as it would after a deploy. B no longer supplies that path (rule 2), and NOTES.md says that a drop remakes links "like a deploy". A player who drops one mod to cure a crash shouldn't have an unrelated file taken from the game.
- Seen: it exits with 0, prints `Links: 1 made, 1 removed. Originals: 1 stored, 0 put back.`, and doesn't mention the missing file. The good file is in `.modlayer/originals`, `game/sea` leads to `mods/B/sea`, and `cat game/sea` fails. Another deploy mends it.
- A drop also remakes a dead link that the player deleted after uninstalling its mod.

**2. `status` says that a deploy would link a file that it has just called missing.** Run `modlayer status game`. This is minor.
- Right: the steps under `Deploying again would:` are a deploy's. `preview game mods list` gives just `set aside the older original of sea`.
- Seen: after `B/sea is missing. Deploy again.`, it also lists `store sea` and `link sea -> …/mods/B/sea`. So it tells the player that the deploy it advises would break the game.

### For the owner to decide
Each was tried. All but the last follow from README.md or NOTES.md.
- **An update that writes through a link is lost to the game.** After `echo patch > game/Data/Sky.dds`, a restore puts back the old original, and the mod's own file has been overwritten. There's a warning, unless the size and time were kept. Should a deploy warn about mod files that can be written?
- **A copy of a deployed game that follows links makes the mods its originals.** After `cp -aL`, a restore of the copy leaves the mods' files in the game, and the real originals in `.modlayer/superseded`, which README.md calls "yours to delete". Should it say to restore before copying a game?
- **An empty mods folder, as when its disk isn't mounted, makes a drop forget the files that it would uncover.** With A over B, `drop game A` puts the original back. Once the mods are back, `status` says that B is deployed and names nothing, though B's file isn't linked. Should a drop name the files that it passes over?
- **An update that clashes with two mods blocks every drop.** The ticket says that dropping every mod, in any order, is a restore. A restore does work.
- **A drop doesn't name a changed file that it uncovers.** It links the file, and only the next command names it.
- **A folder that's moved and linked back keeps its mod's links through a restore, if the record is lost** and it displaced no original. The restore says `No mods are deployed.`
- **A link in place of `.modlayer/superseded` blocks a restore and a drop,** even with nothing to set aside. A player might move those old files to another disk that way. The error names the link, and nothing changes.
