#!/bin/sh
# Runs test/builds.sh with the default search, which takes a minute or two. Start it in an empty
# folder, with the built program's path in PROGRAM.
exec "$(dirname "$0")/../test/builds.sh" --seed 1
