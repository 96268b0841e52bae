# Notes

## Rules that must always hold
1. Removing every mod gives me back my original files exactly, whether I restore or drop the mods in any order. A restore works whatever my rules were, and whatever has become of my mods folder.
2. Each path comes from the highest-ranked enabled mod that supplies it, whatever the case of its name. A file that my rules leave out never reaches the game, and hides nothing.
3. A file that a game update put in place of a link is my new original. An update's files are never discarded, even if it lands during a switch, and a restore then still works. The exception is a disk with neither an exclusive rename nor hard links, where putting an original back can replace a file that arrives at that instant.
4. Wherever a deploy, a drop or a restore is killed, either nothing has changed or `recover` finishes it, without the list. I can also go back to the original game.
5. A switch changes only the links that need changing.
6. My mods are never changed, and no rule can put anything outside the game's folder, or in `.modlayer`.
7. A folder that I move and link back never costs an original its place.
8. `status` names every deployed file that has changed or is missing, and no other.
9. After a drop, no link that modlayer made leads to that mod's files. A drop never makes a link to a file that it found lost, and `status` never says that a deploy would.
10. No switch lets anyone read a game's file who couldn't before. The exception is a private folder that an update replaces with a public one, since its originals go back into that.

## Other rules

### The list and its rules
- Lines may be indented. One that starts with `*`, like Mod Organizer's `*DLC: Dawn`, is ignored like a comment. A mod's line may start with `+`, which is needed if its name starts with `+`, `-`, `#` or `*`.
- A mod may be listed only once. A disabled one needn't be installed. Its rules have to be well formed, but its FROMs aren't looked for.
- `/skip` and `/place` are written in lower case, with a space or a tab after them. A place splits at its first ` -> `. Spaces around a path are dropped, and then one final `/`, so `a /` names a folder that ends in a space.
- In a pattern, `*` and `**/` may stand for nothing, and `**/` counts only at the start or after a `/`. Nothing else is special, and a skip needn't match anything.
- A FROM covers everything of its name, in any case, but isn't found through a symbolic link.
- A file that loses its name to an earlier place is left out, even if a later place covers it too. A skipped file takes no name.
- Ranks, clashes and the report go by the files that land, and where they land. Refusals, and the lines about changed and missing files, give a file's real path in its mod.

### Spelling
- Case is compared by Unicode's simple folding, so `É` is `é`, but `ß` isn't `ss`.
- A link takes the game's spelling, or else the mod's, of which a TO is part. So changing just the case of a file's TO can rename its link.
- A new folder takes the spelling of the highest mod that needs it, by the earliest place that brings a file there, and keeps it while it exists. If the game has one folder in several cases, a mod's new files all go in one of them, and stay there.

### Refusals
- `deploy`, `preview` and `report` name the line, and change nothing, for:
  - an unknown or incomplete rule, or a place above the first mod;
  - a path or pattern that starts with `/`, or has an empty, `.` or `..` part, except a FROM or TO that's just `.`;
  - a TO with `.modlayer` as a part, in any case;
  - in an enabled mod, a FROM that isn't there, a file placed at `.`, or a TO with a name that has a NUL or more than 255 bytes. That holds even if the file is skipped, or an earlier place takes it.
- A deploy is refused, before it changes anything, for the clashes in README.md, where a game's link to a folder counts as a file. It's also refused if:
  - a mod is a symbolic link, or holds one, a pipe, a device, or anything named `.modlayer`, even if a place would rename it;
  - the game's folder and the mods folder overlap.
- Otherwise, what the rules leave out causes no refusal. That goes for a `.modlayer` folder if they leave out all that's in it, and for an unreadable folder if they leave out whatever it could hold and no FROM is below it.
- Every command refuses a game with another `.modlayer` further down, or with a folder that it can't read. It also refuses one that has modlayer's links but no `.modlayer`. If that was deleted, make an empty one, and a restore then removes the links.
- A link in place of a folder that has deployed files or stored originals below it is refused wherever it leads, and whoever made it. That goes for `.modlayer` and its folders of originals too, and if the folder is gone, for a link of its name in another case. Of several such links, one is named. A `recover` with nothing to finish refuses only a linked `.modlayer`.
- While a switch is half made, that refusal covers the folders of both the old mods and the new, unless a link of that name was already stored, or was beside one that's being removed. A link of modlayer's is then refused only above a stored original.

### Links and folders
- A link is modlayer's if its target starts with `/./././`, wherever in the game it has been moved. Any other link is an original.
- If a link is deleted, or it or its folder is renamed, its original returns to its old path. A renamed link is removed.
- A mod's empty folders aren't deployed. A folder that was made for links is removed with them, unless something else is in it or an original is going back to it. Until that switch has finished, an empty folder that the game makes under its name, in any case, goes with it.
- If `record.json` is deleted, a restore still puts back every file, but the folders that were made for links stay, empty.
- The game's files and folders keep their modes. A folder that has to be made again for an original gets the mode, group and ACL that it had when a file was last stored from it, and its owner can write to it. It's private if those can't be set, or the switch is killed just then. For an original that an older build stored, it gets a new folder's usual mode.
- `.modlayer` has mode 700. If an older build left it open, its owner's next switch closes it. With superseded files in it, it outlasts a restore until the player deletes it.

### Updates
- A real file supersedes a stored original of its name, even beside an untouched link in another case.
- So does a folder or a link of the game's with that name, or a file in place of a folder above it, unless the original's place is vacant. It's vacant if its folder is there, and it holds nothing or just modlayer's link. A restore then puts the original back, and a deploy that overrides it is refused as a clash.
- If an update turns a file into a folder just before a switch would store it, the folder stays, and the switch stops half made. If an older build or a killed switch left such a folder in `.modlayer/originals`, it counts as being in the game, and not as moved. So it clashes with the mod's file, even in `status`, and any switch that goes ahead puts it back whole, counted as one original.
- If an update turns a link into a folder with no files just as it's being removed, and the switch is killed at that instant, the folder is removed too.
- A mod may add files on another file system. Such a link is renamed to `.modlayer-outgoing-N` before it's deleted. If an update replaces it at that instant, and the switch is then killed, the update's file keeps that name.
- If an update clashes with a mod that's deployed, or half deployed, `recover`, `status` and a drop of any other mod fail and name the clash. `status` first names the changed and missing files. A restore still works.

### Switches that wait or stop
- A command waits while another is switching the same game.
- A switch, even a restore, stops on a full disk, and so does one that would displace a file on another file system. No file is harmed, and it works once that's mended.
- A half-made switch needn't be recovered, since a deploy or a restore goes on from wherever it stopped. Its status lists the steps that `recover` would take. `recover` doesn't name changed files.

### Changed, missing and lost files
- A mod's file is *missing* if it's gone, is no longer a regular file, or can't be looked at. It isn't if a folder above it was moved and linked back. A missing file is also *lost*, unless it can't be looked at, or the mods folder is empty or can't be listed.
- Changed files come first in the output, then one line of advice, and then the missing files. Each group is sorted by the bytes of the printed path. They stop nothing, and change no exit code. A refused command prints none of them, and forgets nothing.
- Those lines are about the files that were winning before the command, in the mods folder where the latest deploy found them, even if their mod is now being removed. A file that a drop uncovers is compared with what that deploy found, from the next command on. A game that an older build deployed has no changed files until after its next deploy.
- A drop passes over each lost file of a remaining mod that was deployed or would be uncovered, and no other. It names just those as missing, removes their links, and forgets them until the next deploy. A mod that has lost every file still counts as deployed.
- Unless a switch is half made, the steps in `status` pass over lost files in the same way. In an older build's game, they give such a path to the game.

### Drops
- A drop takes a mod that `status` shows, named in any case, and refuses any other. Each path that it frees goes to the next mod, by the files and rules that the latest deploy found, or else to the game. Like a deploy, it remakes the other mods' deleted links.
- Builds that had no `drop` didn't record the overridden files. In a game that one deployed, a drop is refused until the next deploy if the mod has links, and a lower mod can't be listed or has any file that isn't deployed. The same goes for a remaining mod that has lost a deployed file, and the remaining mods below it.
