#!/bin/sh
# Tests the built program, $PROGRAM, with real files, processes and signals. It runs in an empty
# folder.
set -eu
. "$(dirname "$0")/helpers.sh"

# next_build TEXT: waits for the next build to be recorded as that.
builds=0
next_build() {
  builds=$((builds + 1))
  wait_for logged "build $builds $1"
}

mkdir -p project/src
cd project
echo one > src/main.txt
cat > build.sh <<'END'
case $(cat src/main.txt) in
  broken) exit 1 ;;
  killed) kill -KILL $$ ;;
  slow) sleep 60 & echo $! > ../sleeper; wait ;;
esac
mkdir -p out/deep
cp src/main.txt out/deep/
test -L out/circle || { ln -s circle out/circle; ln -s /dev/zero out/outside; }
echo report > ../report
END

"$PROGRAM" watch --result out --result ../report --settle 500ms sh -e build.sh 2> ../log &
watcher=$!
trap 'kill -KILL $watcher 2> /dev/null || true' EXIT
next_build succeeded

echo two > src/main.txt
next_build 'changed the result .* after src/main.txt$'
mkdir -p cache/01; echo > cache/01/first
next_build 'was useless .* after cache/, cache/01/, cache/01/first$'
echo > "$(printf 'cache/01/odd\377\nname')"
next_build 'was useless'

# Learn a pattern, try it, and see it take effect.
echo > cache/01/third
next_build 'was useless'
echo > cache/01/fourth
next_build 'was useless'
"$PROGRAM" suggest > ../advice
test "$(head -n 1 ../advice)" = /cache/
grep -q 'would have saved 4 builds .*: #3, #4, #5, #6$' ../advice
"$PROGRAM" replay /cache/ | grep -q 'Would have saved 4 builds'
"$PROGRAM" try --builds 1 /cache/ > /dev/null
echo > cache/01/fifth
next_build 'was useless'
wait_for logged 'ignoring /cache/'
echo > cache/01/sixth
sleep 1
echo three > src/main.txt
next_build 'changed the result .* after cache/01/sixth, src/main.txt$'

# If the kernel's queue overflows, the build runs though all that was seen is ignored, and it
# proves nothing.
kill -STOP $watcher
for _ in $(seq "$(cat /proc/sys/fs/inotify/max_queued_events)"); do : > cache/a; : > cache/b; done
kill -CONT $watcher
next_build 'succeeded .* not every change was seen'

# The temporary files of real tools are told from what they leave behind.
sed -i s/three/four/ src/main.txt
next_build 'changed the result .* after src/main.txt, src/sed'
tail -n 1 .hush/history.jsonl | grep -q '"temporary":\["src/sed[^"]*"\]'
python3 -c '
import os
os.rename("src/main.txt", "src/main.txt~")
with open("src/main.txt", "w") as file: file.write("five")
os.remove("src/main.txt~")'
next_build 'changed the result'
tail -n 1 .hush/history.jsonl | grep -q '"temporary":\["src/main.txt~"\]'

echo broken > src/main.txt
next_build failed
echo killed > src/main.txt
next_build 'was interrupted'
echo two > src/main.txt
next_build 'changed the result'

# A signal stops the build and all that it started.
echo slow > src/main.txt
wait_for test -s ../sleeper
kill -TERM $watcher
status=0
wait $watcher || status=$?
trap - EXIT
test $status = 143
next_build 'was interrupted'
if kill -0 "$(cat ../sleeper)" 2> /dev/null; then echo "the build outlived the watcher"; exit 1; fi

"$PROGRAM" history > ../history
sed -n 's/^hush: build/build/p' ../log | diff - ../history
