#!/bin/sh
# Runs the built program, $PROGRAM, on a real disk, with the odd files that a game may have. It
# starts in an empty folder.
set -eu

# Every name in a folder with its mode and owner, and each file's inode, time and contents.
fingerprint() {
  find "$1" -type d -printf '%p %m %U\n' -o -printf '%p %y %m %U %i %n %T@ %l\n' | LC_ALL=C sort
  find "$1" -type f -exec cksum {} + | LC_ALL=C sort
}

expect_contents() {
  [ "$(cat "$1")" = "$2" ] || { echo "expected '$2' in $1, but got: $(cat "$1")"; exit 1; }
}

not_utf8=$(printf 'caf\351')
long_name=$(printf '%0255d' 0)

mkdir -p game/Data game/Empty mods/Sharp/data mods/Sharp/EMPTY/deep mods/Retro/DATA
echo 'game sky' > game/Data/Sky.dds
echo 'game sword' > game/Data/Épée.nif
echo 'game cafe' > "game/$not_utf8"
echo 'game long' > "game/$long_name"
echo 'game library' > game/libgame.so.1
chmod 444 game/Data/Sky.dds
chmod 700 game/Empty
ln game/Data/Sky.dds game/second_name
ln -s libgame.so.1 game/libgame.so
ln -s "$PWD/mods/Sharp/by_hand" game/by_hand
ln -s / game/z:
mkfifo game/pipe

for path in data/sky.dds data/éPÉE.nif "$not_utf8" "$long_name" libgame.so by_hand EMPTY/deep/x; do
  echo sharp > "mods/Sharp/$path"
done
echo retro > mods/Retro/DATA/SKY.DDS
printf 'Sharp\nRetro\n' > sharp_first
printf 'Retro\nSharp\n' > retro_first
fingerprint game > game_before
fingerprint mods > mods_before

"$PROGRAM" report game mods sharp_first | grep -F 'Sharp > Retro > (game)'
"$PROGRAM" deploy game mods sharp_first
for path in Data/Sky.dds Data/Épée.nif "$not_utf8" "$long_name" libgame.so Empty/deep/x; do
  expect_contents "game/$path" sharp
done
expect_contents game/libgame.so.1 'game library'

# Steam's folders are often reached through links.
ln -s game game_link
ln -s mods mods_link
"$PROGRAM" deploy game_link mods_link/ retro_first | grep -F 'Links: 1 made, 1 removed.'
expect_contents game/Data/Sky.dds retro

# A restore needs neither the mods nor the game's old location.
mv game moved_game
mv mods moved_mods
"$PROGRAM" restore moved_game
mv moved_game game
mv moved_mods mods
fingerprint game | diff game_before -
fingerprint mods | diff mods_before -

# This updater keeps a backup of what it replaces, which here is our link.
"$PROGRAM" deploy game mods sharp_first
mv game/Data/Sky.dds game/Data/Sky.dds.bak
echo 'new sky' > game/Data/Sky.dds
"$PROGRAM" deploy game mods sharp_first
expect_contents game/Data/Sky.dds sharp
"$PROGRAM" restore game
expect_contents game/Data/Sky.dds 'new sky'
expect_contents game/.modlayer/superseded/1/Data/Sky.dds 'game sky'
[ ! -L game/Data/Sky.dds.bak ]

# This updater writes through a link. Only the record tells the status where the mods are.
touch -d '1960-01-01' mods/Sharp/libgame.so
touch -d '2400-01-01' mods/Sharp/by_hand
"$PROGRAM" deploy game mods sharp_first
echo spoiled > game/Data/Sky.dds
rm "mods/Sharp/$long_name"
"$PROGRAM" status game > status
diff - status <<END
Sharp/data/sky.dds has changed since it was deployed.
If a game update did that, verify the game's files with no mods deployed, and reinstall the mod.
Sharp/$long_name is missing. Deploy again.
Deployed: Sharp > Retro
The game has changed since. Deploying again would:
  unlink $long_name
  put back $long_name
END

# A folder that's moved and linked back has to be in its place for a restore.
mv game/Data moved_data
ln -s ../moved_data game/Data
fingerprint game > game_linked
exit_code=0
"$PROGRAM" restore game 2> refusal || exit_code=$?
[ "$exit_code" = 1 ]
grep -F '"Data" is a link' refusal
fingerprint game | diff game_linked -
rm game/Data
mv moved_data game/Data
"$PROGRAM" restore game | grep -F 'Sharp/data/sky.dds has changed'
expect_contents game/Data/Sky.dds 'new sky'

# Rules place a mod's files, and leave out those that would have it refused.
mkdir -p 'mods/Options/00 Core' 'mods/Options/10 Dark' mods/Options/fomod
echo core > 'mods/Options/00 Core/sky.dds'
echo core > "mods/Options/00 Core/$not_utf8"
echo core > "mods/Options/00 Core/$not_utf8.psd"
echo dark > 'mods/Options/10 Dark/SKY.dds'
echo hook > mods/Options/hook.dll
ln -s /etc/passwd 'mods/Options/00 Core/SKY.DDS'
mkfifo mods/Options/fomod/pipe
cat > options <<END
/skip **/*.psd
Options
  /place 10 dark -> data
  /place 00 Core -> data
  /place hook.dll -> bin/$long_name
END
fingerprint game > game_before
"$PROGRAM" deploy game mods options | grep -F 'Links: 3 made'
expect_contents game/Data/Sky.dds dark
expect_contents "game/Data/$not_utf8" core
expect_contents "game/bin/$long_name" hook
"$PROGRAM" restore game
fingerprint game | diff game_before -

# Dropping every mod is a restore, and a path that two have goes to the one that's left.
echo retro > "mods/Retro/$not_utf8"
"$PROGRAM" deploy game mods retro_first
"$PROGRAM" drop game_link retro | grep -F 'Links: 2 made, 2 removed.'
expect_contents "game/$not_utf8" sharp
"$PROGRAM" drop game SHARP | grep -Fx 'No mods are deployed.'
fingerprint game | diff game_before -
