#!/bin/sh
# Tests the output and exit codes of the built program, $PROGRAM. It runs in an empty folder.
set -eu

# Runs a command, saves what it prints in the files out and err, and checks its exit code.
expect_exit() {
  expected_code=$1
  shift
  code=0
  "$@" > out 2> err || code=$?
  if [ "$code" != "$expected_code" ]; then
    echo "$*: expected exit code $expected_code, but got $code: $(cat err)"
    exit 1
  fi
}

expect_text() {
  grep -qF -- "$2" "$1" || { echo "expected '$2' in $1, but got: $(cat "$1")"; exit 1; }
}

printf '3 2\n1 2\n' > in
cat > expected <<END
entry 1 cluster 1
entry 2 cluster 1
entry 3 cluster 1
link 1 2 cluster 1
link 3 2 cluster 1
END

expect_exit 0 "$PROGRAM" find in
diff expected out

cat in | expect_exit 0 "$PROGRAM" find --out saved --temp .
diff expected saved

expect_exit 0 "$PROGRAM" find --out saved < in
diff expected saved

cp in original
expect_exit 2 "$PROGRAM" find --out in < in
expect_text err 'would overwrite the input'
diff original in

{ read -r heading; expect_exit 2 "$PROGRAM" find --out in; } < in
diff original in

for redirection in '>>' '1<>'; do
  expect_exit 2 sh -c "\"\$PROGRAM\" find in $redirection in"
  expect_text err 'clusters: the answer would be written into the input'
  diff original in
done

for rest in '>> in 2>&1' '-v -o saved 2>> in'; do
  expect_exit 2 sh -c "\"\$PROGRAM\" find in $rest"
  diff original in
done

echo 1 | expect_exit 1 "$PROGRAM" find
expect_text err 'line 1: expected two entry numbers'

expect_exit 2 "$PROGRAM" find missing
expect_text err 'no such file or folder'

expect_exit 0 "$PROGRAM" --help
expect_text out usage
