#!/bin/sh
# Runs the built program, $PROGRAM, on 50,000 sparse segments of 4 GB, with 20 readers.
set -eu

mkdir -p site/segments site/progress
(cd site/segments && seq -f '%06g.seg' 50000 | xargs truncate -s 4000000000)

# Reader N is at segment 1000 * N, and the less important ones are further behind.
report() { printf '%s\n%s\n' "$2" "$2" > "site/progress/$1"; }
report imager 40000:0
for n in $(seq 19); do report "r$n" "${n}000:7"; done
optional=$(seq -f '"r%g"' -s , 19 -1 1)

# A small disk would set a lower limit than the allowance does.
if [ "$(df --output=avail -B1 . | tail -1)" -lt 5000000000 ]; then
  echo "it needs a disk with 5 GB free, though it uses little of that" > "$SKIP_FILE"
  exit 0
fi

cat > site/ahead.json <<END
{"allowance": "190TB", "required": ["imager"], "optional": [$optional], "settle": 0}
END

run_one_round() {
  "$PROGRAM" watch site > log 2>&1 &
  watcher=$!
  trap 'kill $watcher 2> /dev/null || true' EXIT
  for _ in $(seq 500); do
    if [ -e site/state/status.json ]; then break; fi
    sleep 0.1
  done
  kill -TERM $watcher
  wait $watcher
}

run_one_round
cat > expected <<'END'
deleted 999 segments, 4.0 TB
told r1 to skip to segment 2501
told r2 to skip to segment 2501
deleted 1,501 segments, 6.0 TB
r1 1000:7 2501:0
r2 2000:7 2501:0
END
"$PROGRAM" missed site >> log
diff expected log
test "$(ls site/segments | wc -l)" = 47500
"$PROGRAM" status site | grep -q '190.0 TB of 190.0 TB'

# However long a skip is, its record has to fit in the reserve.
sed -i s/190TB/50TB/ site/ahead.json
rm site/state/status.json
run_one_round
test "$(ls site/segments | wc -l)" = 12500
test "$(wc -c < site/state/missed.jsonl)" -lt $(($(wc -c < site/state/reserve) / 2))

# That goes too for many readers that skip at once, and as far as they can.
live=$(seq -f '"r%g": "live"' -s , 2 19)
sed -i "s/\"50TB\"/\"49TB\", \"skip\": {\"r1\": \"2TB\", $live}/" site/ahead.json
rm site/state/status.json
recorded=$(wc -c < site/state/missed.jsonl)
run_one_round
test "$(cat site/state/orders/r1)" = 38251
test "$(cat site/state/orders/* | grep -cx 50000)" = 18
test "$(ls site/segments | wc -l)" = 11750
test $(($(wc -c < site/state/missed.jsonl) - recorded)) -lt $(($(wc -c < site/state/reserve) / 2))

# However long the first listing takes, a new run doesn't warn of what a skip then prevents.
rm -r site
mkdir -p site/segments site/progress
(cd site/segments && seq -f '%g.seg' 50000 | xargs truncate -s 100)
report imager 50000:0
report quicklook 1:0
cat > site/ahead.json <<END
{"allowance": "4900000B", "required": ["imager"], "optional": ["quicklook"],
 "settle": 0.2, "interval": 0.02, "lead": 1}
END
"$PROGRAM" watch site > log 2>&1 &
watcher=$!
for _ in $(seq 500); do
  if grep -q deleted log; then break; fi
  sleep 0.1
done
kill -TERM $watcher
wait $watcher
printf 'told quicklook to skip to segment 1001\ndeleted 1,000 segments, 100.0 kB\n' | diff - log
