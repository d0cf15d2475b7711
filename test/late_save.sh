#!/bin/sh
# Tests the built program, $PROGRAM, when a page that a result links to is saved while the results
# are being read, behind a long queue of other changes. It runs in an empty folder.
set -eu
. "$(dirname "$0")/helpers.sh"

is_reading() { ls -l /proc/$watcher/fd 2> /dev/null | grep -q assets.bin; }

mkdir -p project/web project/out project/noise
cd project
echo 0 > web/index.html
ln -s ../web/index.html out/index.html
truncate -s 1G out/assets.bin

"$PROGRAM" watch --result out true 2> ../log &
watcher=$!
trap 'kill -KILL $watcher 2> /dev/null || true' EXIT
wait_for logged 'build 1 succeeded'

echo > .x.swp
wait_for is_reading
kill -STOP $watcher
seq -f noise/%g 12000 | xargs mkdir
echo 1 > web/index.html
kill -CONT $watcher
wait_for logged 'build 3 '

"$PROGRAM" paths > ../paths
grep -q ' web/index.html ' ../paths
if grep '^harmless  *web/\|^important  *\.x' ../paths; then cat ../log; exit 1; fi
