# Notes

## Open questions
- **Which end of the list ranks highest?** The spec doesn't say. The first line does.
- **What becomes of the old original when an update brings a new one?** It's kept in `.modlayer/superseded/`, since it may be the only copy. So `.modlayer` outlasts a restore until the player deletes it.
- **What if a link is deleted, and nothing takes its place?** An update that drops a file looks like a player who deleted a link. The stored original is still put back.
- **What if an updater writes through a link, and doesn't replace it?** Then it changes the mod's file, which modlayer can't prevent or notice. The spec only speaks of links that are replaced.

## Rules that must always hold
1. Removing every mod gives me back my original files exactly.
2. Each path comes from the highest-ranked enabled mod that supplies it, whatever the case of its name.
3. A file that a game update put in place of a link is my new original, and is never discarded.
4. Wherever a switch is killed, I can finish it, or go back to the original game.
5. A switch changes only the links that need changing.
6. My mods are never changed.
