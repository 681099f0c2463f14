#!/bin/sh
# Takes the example through the built program, $PROGRAM. It runs in an empty folder.
set -eu

example="$(dirname "$0")/../examples/lantern.txt"

"$PROGRAM" pack "$example" -o lantern.pit
"$PROGRAM" show lantern.pit > shown
diff "$example" shown
