#!/bin/sh
# Tests the output and exit codes of the built program, $PROGRAM. It runs in an empty folder.
set -eu

# Runs a command, saves what it prints in the files out and err, and checks its exit code.
expect_exit() {
  expected_code=$1
  shift
  code=0
  "$@" > out 2> err || code=$?
  if [ "$code" != "$expected_code" ]; then
    echo "$*: expected exit code $expected_code, but got $code: $(cat err)"
    exit 1
  fi
}

expect_text() {
  grep -qF -- "$2" "$1" || { echo "expected '$2' in $1, but got: $(cat "$1")"; exit 1; }
}

cat > quotes.json <<'END'
{"part": "Bolt", "quotes": [
  {"supplier": "Near", "stock": 500, "breaks": [{"quantity": 1, "price": 1}]},
  {"supplier": "Far", "stock": 900, "shipping": 10,
   "breaks": [{"quantity": 1, "price": 0.5}, {"quantity": 100, "price": 0.4}]}
]}
END

expect_exit 0 "$PROGRAM" order quotes.json 90
expect_text out '$50.00'

expect_exit 0 "$PROGRAM" guide - --to 1000 < quotes.json
expect_text out 'up to $9.50'

expect_exit 0 "$PROGRAM" chart quotes.json --to 1000 -o chart.svg
expect_text chart.svg '>21</text>'
expect_exit 0 "$PROGRAM" chart quotes.json --to 1000
cmp out chart.svg

expect_exit 2 "$PROGRAM" chart quotes.json --to 1000 -o quotes.json
ln -s quotes.json link.json
expect_exit 2 "$PROGRAM" chart link.json --to 1000 -o quotes.json
expect_exit 2 "$PROGRAM" chart quotes.json --to 1000 -o link.json
expect_exit 2 "$PROGRAM" chart - --to 1000 -o quotes.json < quotes.json
expect_text quotes.json '"part": "Bolt"'
expect_exit 3 "$PROGRAM" chart quotes.json --to 1000 -o missing/chart.svg
expect_exit 1 "$PROGRAM" order quotes.json 901
expect_exit 2 "$PROGRAM" order missing 1
expect_text err 'no such file or folder'

# Pipes and devices take a chart. So does a standard stream, even if it leads to a log.
expect_exit 0 "$PROGRAM" chart quotes.json --to 1000 -o /dev/null
mkfifo pipe
timeout 60 cat pipe > piped.svg &
expect_exit 0 "$PROGRAM" chart quotes.json --to 1000 -o pipe
wait
cmp piped.svg chart.svg

ln -s /dev/stdout stream
for stream in /dev/stdout /dev/stderr /dev/fd/1 /dev/fd/2 /proc/self/fd/1 /proc/self/fd/2 stream; do
  echo Started > log
  "$PROGRAM" chart quotes.json --to 1000 -o "$stream" >> log 2>&1
  { echo Started; cat chart.svg; } | cmp - log
done

# A file isn't a stream just because one leads to it.
echo Started > log
ln -s log log_link
for name in log log_link; do
  "$PROGRAM" chart quotes.json --to 1000 -o "$name" >> log 2> err || true
  echo Started | cmp - log
  expect_text err "$name"
done

expect_exit 0 "$PROGRAM" --help
expect_text out usage
