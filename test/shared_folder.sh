#!/bin/sh
# A band's shared folder is left just as it was, and a new one inside it is open to its group.
set -eu
umask 027

"$PROGRAM" pack "$(dirname "$0")/../examples/lantern.txt" -o show.pit
show="$PWD/show.pit"
mkdir monday
chmod 2770 monday

details() { stat -c '%i %a %u %g %y %z' monday; }
before="$(details)"

is_refused() {
  code=0
  message="$("$PROGRAM" parts "$show" -o "$1" 2>&1)" || code=$?
  test "$code $message" = "2 pit: monday: it already exists"
}

is_refused monday
(cd monday && is_refused "$PWD")
test "$(details)" = "$before"
test "$(echo $(ls -A))" = "monday show.pit"

"$PROGRAM" parts show.pit -o monday/parts
test "$(echo $(stat -c %a monday monday/parts monday/parts/reed.txt))" = "2770 2750 640"
