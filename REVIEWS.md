# Reviews

## 2027-01-08, at 90a7b36

### Tried
All with the built program, on real disks.
- About 12,000 random histories of deploys, drops, restores and game updates, with 15,000 real kills at chosen system calls, each followed by `recover`. Links, status, kept originals and untouched mods were right in each. Dropping every mod in a random order matched a restore in all 7,800 comparisons.
- Odd names (not UTF-8, control characters, a leading `-`, glob characters), lists with a byte-order mark or from a pipe, folders reached through links, one game inside another, a record cut short, a full disk, three drops at once, and an older build's game.
- 2,000 mods with 200,000 files. A deploy or a drop took 4 to 7 s, and a restore 21 s. A preview with 2,000 skips on all of those files took 26 s.
- Mods whose files went missing after the deploy, which found both bugs.

Not tried: power cuts, mounts in the game, disks that ignore case, and unreadable folders.

### Bugs
Neither loses a file. Both start from this:

    mkdir -p game mods/A mods/B
    echo plain > game/sea; echo a > mods/A/sky; echo b > mods/B/sea
    printf 'A\nB\n' > list
    modlayer deploy game mods list
    rm mods/B/sea                           # B loses a file
    rm game/sea; echo updated > game/sea    # verifying the game replaces the dead link

**1. A drop replaces a working game file with a dead link, and doesn't warn.** Run `modlayer drop game A`.
- Right: `game/sea` still reads `updated`, as it would after a deploy. B no longer supplies that path (rule 2), and NOTES.md says that a drop remakes links "like a deploy". A player who drops one mod to cure a crash shouldn't have an unrelated file taken from the game.
- Seen: it exits with 0, prints `Links: 1 made, 1 removed. Originals: 1 stored, 0 put back.`, and doesn't mention the missing file. The good file is in `.modlayer/originals`, `game/sea` leads to `mods/B/sea`, and `cat game/sea` fails. Another deploy mends it.
- A drop also remakes a dead link that the player deleted after uninstalling its mod.

**2. `status` says that a deploy would link a file that it has just called missing.** Run `modlayer status game`. This is minor.
- Right: the steps under `Deploying again would:` are a deploy's. `preview game mods list` gives just `set aside the older original of sea`.
- Seen: after `B/sea is missing. Deploy again.`, it also lists `store sea` and `link sea -> …/mods/B/sea`. So it tells the player that the deploy it advises would break the game.

### For the owner to decide
Each was tried. All but the last follow from README.md or NOTES.md.
- **An update that writes through a link is lost to the game.** After `echo patch > game/Data/Sky.dds`, a restore puts back the old original, and the mod's own file has been overwritten. There's a warning, unless the size and time were kept. Should a deploy warn about mod files that can be written?
- **A copy of a deployed game that follows links makes the mods its originals.** After `cp -aL`, a restore of the copy leaves the mods' files in the game, and the real originals in `.modlayer/superseded`, which README.md calls "yours to delete". Should it say to restore before copying a game?
- **An empty mods folder, as when its disk isn't mounted, makes a drop forget the files that it would uncover.** With A over B, `drop game A` puts the original back. Once the mods are back, `status` says that B is deployed and names nothing, though B's file isn't linked. Should a drop name the files that it passes over?
- **An update that clashes with two mods blocks every drop.** The ticket says that dropping every mod, in any order, is a restore. A restore does work.
- **A drop doesn't name a changed file that it uncovers.** It links the file, and only the next command names it.
- **A folder that's moved and linked back keeps its mod's links through a restore, if the record is lost** and it displaced no original. The restore says `No mods are deployed.`
- **A link in place of `.modlayer/superseded` blocks a restore and a drop,** even with nothing to set aside. A player might move those old files to another disk that way. The error names the link, and nothing changes.

## 2027-01-08, at 91fbef6
A second look at the same code, where the first didn't go. Its two bugs are still open.

### Tried
- 4,000 random histories on a simulated disk, with power cuts and kills in deploys, drops, restores and recoveries, often one after another. They had each mix of a mount in the game, a disk that ignores case, one with no exclusive rename, and updates between commands. Every recovery worked, and every final restore was right.
- 30,000 random lists of rules through the built program, against a model written from README.md, each followed by dropping every mod. Names included `ſ`, `ς`, `ẞ`, `İ` and the Kelvin sign. The links and refusals all matched.
- Updates at chosen moments of a running switch, which found bugs 1 and 3.
- Unreadable, read-only and private folders, which found bug 2.
- A game that keeps making and deleting folders during 600 switches, a recovery beside a pipe and a socket, paths of over 4,096 bytes, `..` after a link, and mods named `help` and `--help`. Also no `openat2`, no locks and no symbolic links, each by making the system call fail.
- 40,000 folders, and 40,000 superseded files: at most 15 s. 10,000 places: 1 s. 5,000 mods listed in another case: 8 s, against 1 s.

Not tried: a real power cut, mount, NFS disk or disk that ignores case, and a second user.

### Bugs
Each starts afresh from this:

    umask 022
    mkdir -p game/cfg mods/A/cfg
    echo plain > game/cfg/server; echo a > mods/A/cfg/server; echo A > list

**1. On a disk like NFS, a restore or a drop can delete an update's file, and doesn't warn.** It takes a disk that refuses `RENAME_NOREPLACE`, and an update that lands between two system calls, so it's rare. Here strace gives that disk's answer, and holds the moment open:

    modlayer deploy game mods list
    strace -o trace -e inject=renameat2:error=EINVAL \
      -e inject=linkat:delay_exit=2s:when=1 modlayer restore game &
    sleep 1; echo updated > game/new; mv game/new game/cfg/server; wait

- Right: `updated` is kept. SPEC.md and rule 3 say that it's never discarded. README.md lists an update in the middle of a switch as tested, and neither it nor NOTES.md leaves out such disks. On ext4, an update at the same step is kept.
- Seen: it exits with 0 and prints `No mods are deployed.` `game/cfg/server` reads `plain`, there's no `.modlayer`, and `updated` is nowhere. `drop game A` does the same.
- So README.md's proved "only three things are deleted" promises too much on such a disk.

**2. A deploy opens a private folder's files to other users.** This matters on a shared machine, such as one with a game server whose settings hold a password.

    chmod 700 game/cfg
    modlayer deploy game mods list
    namei -m game/.modlayer/originals/cfg/server

- Right: someone who couldn't read the original before the deploy still can't. Its owner closed the folder, and only asked for a mod.
- Seen: the file has mode 644, and now every folder above it has 755. If an update supersedes it, it's just as open in `.modlayer/superseded`, even after a restore.

**3. If an update turns a file into a folder during a deploy, the game can't be restored without repair by hand.** This is minor: it's rare, and nothing is lost.

    strace -o trace -e inject=renameat:delay_exit=2s:when=1 modlayer deploy game mods list &
    sleep 1; rm game/cfg/server; mkdir game/cfg/server; echo new > game/cfg/server/main; wait
    modlayer restore game

- Right: the deploy stops at the clash, as NOTES.md says it does when the update comes first, or at least the restore works (rule 1).
- Seen: the deploy hides the whole new folder behind the mod's file, and exits with 0. Then `restore`, `drop` and `status` fail with `"cfg/server" is a link in place of a folder that has mods in it; put the folder back in its place`. The player moved no folder, and isn't told where it is. `recover` has nothing to finish. Deleting the link lets a restore work.

### For the owner to decide
Each was tried, and follows from README.md or NOTES.md, except the last.
- **Commenting out a mod gives its rules to other mods.** With the lines `#A`, `/skip Data/sea` and `B`, the skip now applies to every mod, and B's file is left out without a word. `-A` is the safe way. Should README.md say so, or a deploy warn?
- **An update that renames or deletes an overridden file is undone.** After `mv game/Data/sky game/Data/sky2`, a restore puts back `sky` and leaves no `sky2`, which the updated game needs. A file that the update deleted comes back. Neither is named.
- **Editing a deployed file can make the mod's text the original.** `sed -i` replaces the link with a real file. A restore then leaves the edited mod file in the game, and says that the real original is in `.modlayer/superseded`, which is "yours to delete".
- **An update on a mount in the game makes a drop stop with files missing.** On the simulated disk, B added `Dlc/x` on a mount, and an update replaced that link. `drop game A` then failed with A's link gone and its original not back. `recover`, which the error advises, failed too, and `drop game B` was refused. A restore worked. Should it be refused before it starts?
- **On a disk with no symbolic links, a deploy takes out every overridden file before it fails.** The game lacks them until a restore.
- **A drop or a restore reports success while a mount in the game is away.** I stood an empty folder in its place. Once it's back, the dropped mod's links are live, and a restore is refused with "is the game a folder above this?". After `mkdir game/.modlayer` it works, but leaves the mod's empty folders.
- **A link `data -> Data` stops every mod that has a file in `Data`.** Players make such links for games that are careless about case. The refusal says that `data` "is a file".
- **An unreadable folder, such as `lost+found`, blocks a restore,** though no mod is in it. A game at the top of its own disk may well have one.
- **A mod's file that can't be read is linked over a working one.** With mode 000, the deploy succeeds, the game can't open the file, and `status` names nothing.
