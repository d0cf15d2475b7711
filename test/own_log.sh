#!/bin/sh
# Tests the built program, $PROGRAM, when what it prints is kept in the folder that it watches. It
# runs in an empty folder.
set -eu

watch() { timeout 4 "$PROGRAM" watch --result out cp source out 2>&1 || true; }

mkdir redirected piped
echo one | tee redirected/source > piped/source
(cd redirected && watch > hush.log) &
(cd piped && watch | tee hush.log > /dev/null) &
wait

# Builds that set each other off wait 200 ms, 1 s and then 4 s, so there's time for three. On a busy
# machine, tee may be late enough to start those waits over.
for folder in redirected piped; do
  builds=$(grep -c '^hush: build' $folder/hush.log)
  test "$builds" -le 6 || { echo "$folder: $builds builds, though nothing was edited"; exit 1; }
done

# A slow pipe costs two more builds, until its log has been seen to gain two reports. At full speed
# there would be time for more than twenty.
mkdir slow
cd slow
echo one > source
timeout 15 "$PROGRAM" watch --result out sh -c 'cp source out; seq 100' 2>&1 |
  while read -r line; do echo "$(date +%T) $line"; done > build.log
builds=$(grep -c ' hush: build' build.log)
test "$builds" -le 10 || { echo "slow: $builds builds, though nothing was edited"; exit 1; }
