#!/bin/sh
# Tests the built program, $PROGRAM, when what it prints is kept in the folder that it watches. It
# runs in an empty folder.
set -eu

watch() { timeout 4 "$PROGRAM" watch --result out cp source out 2>&1 || true; }

mkdir redirected piped
echo one | tee redirected/source > piped/source
(cd redirected && watch > hush.log) &
(cd piped && watch | tee hush.log > /dev/null) &
wait

# Builds that set each other off wait 200 ms, 1 s and then 4 s, so there's time for three. On a busy
# machine, tee may be late enough to start those waits over.
for folder in redirected piped; do
  builds=$(grep -c '^hush: build' $folder/hush.log)
  test "$builds" -le 6 || { echo "$folder: $builds builds, though nothing was edited"; exit 1; }
done
