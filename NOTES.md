# Notes

## Rules that must always hold
1. Removing every mod gives me back my original files exactly.
2. Each path comes from the highest-ranked enabled mod that supplies it, whatever the case of its name.
3. A file that a game update put in place of a link is my new original, and is never discarded.
4. Wherever a switch is killed, I can finish it, or go back to the original game.
5. A switch changes only the links that need changing.
6. My mods are never changed.
7. A folder that I move and link back never costs an original its place.
8. `status` names every deployed file that has changed or gone, and no other.
9. Whatever has become of my mods folder, a restore still works.
10. A file that my rules leave out never reaches the game, and never hides another mod's file or an original.
11. No rule can put anything outside the game's folder, or in `.modlayer`.
12. Whatever my rules were, a killed switch can be finished without the list, and a restore is exact.
13. After a drop, no link that modlayer made leads to that mod's files.
14. Dropping every mod, in any order, leaves the game just as a restore would.
15. Wherever a drop is killed, either nothing has changed or `recover` finishes it.
16. On any disk, whenever an update lands during a switch, modlayer deletes none of the update's files, and a restore still works. The exception is a disk with neither an exclusive rename nor hard links, where putting an original back can replace a file that arrives at that instant.
17. A drop never makes a link to a file that it found lost, and `status` never says that a deploy would.
18. No switch lets anyone read a game's file who couldn't before. The exception is a private folder that an update replaces with a public one, since its originals go back into that.

## Other rules
- The first line of the list ranks highest.
- A line of the list may start with `+`, which is needed if the mod's name starts with `+`, `-`, `#` or `*`. A mod may be listed only once, and a disabled one needn't be installed.
- A line that starts with `*` is ignored like a comment, so a rule below it belongs to the mod above it.
- `/skip` and `/place` are written in lower case, with a space or a tab after them. Spaces around a path are dropped before its final `/` is, so `a /` names a folder that ends in a space.
- A disabled mod's rules have to be well formed, but its FROMs aren't looked for.
- A FROM covers everything of its name, in any case. It has to be in the mod, and a file can't be placed at `.`, even if it's skipped or an earlier place takes it. No FROM is found through a symbolic link.
- An enabled mod's TO is refused, with its line, if a name in it has a NUL or more than 255 bytes. Such a switch could never be finished.
- A file that loses its name to an earlier place is left out, even if a later place covers it too. A skipped file takes no name.
- Ranks and clashes go by where files land, but a refusal names a mod's file by its real path. If a mod's places spell a new folder differently, the earliest that brings a file there decides. Changing just the case of a file's TO renames its link, unless the game spells that name.
- What's left out causes no refusal. Nor does a folder that can't be read, if the rules leave out whatever it could hold and no FROM is below it.
- Case is compared by Unicode's simple folding, so `É` is `é`, but `ß` isn't `ss`.
- A link takes the game's spelling. A new folder takes that of the highest mod that needs it, and keeps it while it exists. If the game has one folder in several cases, a mod's new files all go in one of them, and stay there.
- A mod's empty folders aren't deployed. A folder that was made for links is removed with them, unless something else is in it. Until that switch has finished, an empty folder that the game makes under its name, in any case, is taken for modlayer's, and goes with it.
- A deploy is refused, before it changes anything, if:
  - a name is a file in the game or one mod, and a folder in another. A game's link to a folder counts as a file;
  - a mod has two files that differ only in case, or overrides two such files of the game's;
  - a mod is a symbolic link, or holds one, a pipe, a device, or anything named `.modlayer`, even if a place would rename it. A folder of that name is let off if the rules leave out all that's in it;
  - the game's folder and the mods folder overlap.
- Every command refuses a game with another `.modlayer` further down, or with a folder that it can't read. It also refuses one that has modlayer's links but no `.modlayer`. If that was deleted, make an empty one, and a restore then removes the links.
- A link in place of a folder with mods in it is refused wherever it leads, and whoever made it. A mod's own link over an update's stored folder isn't one. The refusal goes for `.modlayer` and the folders of stored originals in it too. If the folder is gone, so is a link of its name in another case. Of several such links, one is named. A `recover` with nothing to finish refuses only a linked `.modlayer`.
- While a switch is half made, the folders of both the old mods and the new count as having mods in them, unless a link of that name was already stored, or was beside one that's being removed. A link of modlayer's is then refused only above a stored original, since one mod's file may be replacing another's folder.
- If the record is lost, a restore still puts back every file, but the folders that were made for links stay, empty.
- A link is modlayer's if its target starts with `/./././`, wherever in the game it has been moved. Any other link is an original.
- A superseded original is kept in `.modlayer/superseded/`, so `.modlayer` outlasts a restore until the player deletes it.
- If a link is deleted, or it or its folder is renamed, its original returns to its old path. A renamed link is removed.
- A folder that has to be made again for an original gets the mode, group and ACL that it had when a file was last stored from it, and its owner can write to it. It's private if those can't be set, or the switch is killed just then. Older builds didn't keep them, so for their originals it gets a new folder's usual mode.
- A real file `SKY` is an update even beside an untouched link `Sky`, so only `SKY` is left after a restore.
- An update also supersedes an original by putting a folder or a link in its place, or by making a folder above it a real file. Anything else that only stands beside it or its folder, in another case, leaves it an original. A restore then puts it back, and a deploy that overrides it is refused as a clash.
- A half-made switch needn't be recovered: a deploy or a restore goes on from wherever it stopped. A switch that was killed before it saved its goal has changed nothing, and recovery leaves the old mods.
- If an update turns a file into a folder just before a switch would store it, the folder stays, and the switch stops half made. If an older build or a killed switch left such a folder in `.modlayer/originals`, it counts as being in the game. So it clashes with the mod's file, even in `status`, and any switch that goes ahead puts it back whole, counted as one original.
- If an update makes the saved goal clash with the game, `recover` and `status` fail and name the clash, though `status` first names the changed and missing files. A restore still works.
- Changed files come first in the output, then one line of advice, and then the missing files in `status`, or those that were passed over in a drop. Each group is sorted by the bytes of the printed path. They stop nothing, and change no exit code. A refused command prints none of them, and forgets nothing.
- Those lines are about the winners of the saved goal, in the mods folder where that deploy found them, even if the new list drops their mod. After any deploy, the files as it found them count as unchanged. A game that an older build deployed has no changed files until after its next deploy.
- A mod's file is missing if it's gone, can't be looked at, or is no longer a regular file, as when it's now a symbolic link. It isn't if a folder above it was moved and linked back.
- `recover` goes by the saved goal. It links a file even if the mod has lost it, and doesn't say what has changed. The steps in the status of a half-made switch are the same. In any other status, they pass over lost files as a drop does, and in an older build's game they give such a path to the game.
- A drop gives each of the mod's paths to the highest remaining mod that supplies it, going by the files and rules that the latest deploy found. A file that it uncovers counts as changed if it differs from what that deploy found, and is named from the next command on.
- A file is lost if it's gone or no longer a regular file. It isn't if it can't be looked at, or the mods folder can't be listed. A drop neither names nor forgets a lost file that stays overridden, and doesn't name the dropped mod's. A mod that has lost every file still counts as deployed.
- Older builds didn't record the overridden files. In a game that one deployed, a drop is refused until the next deploy if the mod has links, and a lower mod can't be listed or has any file that isn't deployed. A rule could have placed that file under one of those links. The same goes for a remaining mod that has lost a deployed file, and the remaining mods below it.
- Like a deploy, a drop remakes the other mods' deleted links, and is refused if an update clashes with a mod that remains.
- A switch, even a restore, stops with nothing lost on a full disk, or at a folder of the game's that it can't read. It works once that's mended.
- The files that a switch displaces have to be on the same file system as the top of the game. Otherwise it stops with nothing lost.
- A mod may add files on another file system. Such a link is renamed to `.modlayer-outgoing-N` before it's deleted. If an update replaces it at that instant, and the switch is then killed, the update's file keeps that name.
- If an update turns a link into a folder with no files just as it's being removed, and the switch is killed at that instant, the folder is removed too.
- A command waits while another is switching the same game.
