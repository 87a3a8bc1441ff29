#!/bin/sh
# Tests the built program, $PROGRAM, with real files, open descriptors and signals. It runs in an
# empty folder.
set -eu

# wait_for TEST...: waits up to twenty seconds for the test to pass.
wait_for() {
  for _ in $(seq 200); do
    if "$@"; then return; fi
    sleep 0.1
  done
  echo "still not true: $*"
  cat log
  exit 1
}

report() { printf '%s\n%s\n' "$2" "$2" > "site/progress/$1"; }
segments_are() { [ "$(ls site/segments/ | xargs)" = "$1" ]; }

# The segments are often on a disk of their own, behind a link.
mkdir -p site/progress array
ln -s ../array site/segments
cat > site/ahead.json <<'END'
{"allowance": "1MB", "required": ["imager"], "optional": ["quicklook"],
 "interval": 0.05, "settle": 0.1}
END
for n in 1 2 3 4 5; do head -c 1000 /dev/zero > site/segments/$n.seg; done
echo keep > site/segments/notes.txt

"$PROGRAM" watch site > log 2>&1 &
watcher=$!
trap 'kill $watcher 2> /dev/null || true' EXIT

# A named pipe in place of a progress file doesn't hang the watcher.
mkfifo site/progress/quicklook
wait_for grep -q 'quicklook hasn.t advanced.*a pipe' log
rm site/progress/quicklook

# A segment that's open for writing stays, though everyone has read it.
exec 3>> site/segments/2.seg
report imager 4:0
report quicklook 4:0
wait_for segments_are '2.seg 4.seg 5.seg notes.txt'
exec 3>&-
wait_for segments_are '4.seg 5.seg notes.txt'

if "$PROGRAM" watch site 2> /dev/null; then echo "a second watcher started"; exit 1; fi

# Nor can another site watch the same segments, until the first watcher is dead.
mkdir -p rival/progress
ln -s ../site/segments rival/segments
echo '{"allowance": "1MB", "required": ["imager"], "settle": 0}' > rival/ahead.json
printf '5:0\n5:0\n' > rival/progress/imager
code=0
timeout 20 "$PROGRAM" watch rival 2> refusal || code=$?
test $code = 1
grep -q 'another watcher is running on this segment folder' refusal
segments_are '4.seg 5.seg notes.txt'

kill -KILL $watcher
wait $watcher || true
"$PROGRAM" watch rival > log 2>&1 &
watcher=$!
wait_for segments_are '5.seg notes.txt'

kill -TERM $watcher
wait $watcher
