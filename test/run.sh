#!/bin/sh
# Runs the built program, $PROGRAM, on a real disk. It starts in an empty folder.
set -eu

mkdir -p game/Data mods/Sharp/data mods/Retro/DATA
echo 'game sky' > game/Data/Sky.dds
echo 'sharp sky' > mods/Sharp/data/sky.dds
echo 'retro sky' > mods/Retro/DATA/SKY.DDS
printf 'Sharp\nRetro\n' > both

"$PROGRAM" report game mods both | grep -F 'Sharp > Retro'
"$PROGRAM" deploy game mods both
test "$(cat game/Data/Sky.dds)" = 'sharp sky'
"$PROGRAM" restore game
test "$(cat game/Data/Sky.dds)" = 'game sky'
