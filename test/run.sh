#!/bin/sh
# Tests the output and exit codes of the built program, $PROGRAM. It runs in an empty folder.
set -eu

# Takes an exit code, some text that the output must contain, and the program's arguments.
check() {
  expected_code=$1
  expected_text=$2
  shift 2
  code=0
  "$PROGRAM" "$@" > out 2>&1 || code=$?
  if [ "$code" != "$expected_code" ] || ! grep -qF -- "$expected_text" out; then
    echo "$*: expected $expected_code and '$expected_text', but got $code: $(cat out)"
    exit 1
  fi
}

cat > swap.lab <<END
class-in 5m
speed 100M
host a 4G
host b 4G
machine x 4G a -> b in-use
machine y 4G b -> a
END

check 0 'suspend y (4G) on b' swap.lab
check 0 'Placed 2 of 2' swap.lab --crash b@10s+30s --lose-confirmations 50 --duplicate 20
check 1 'the plan was stopped' swap.lab --stop-at 10s
check 2 'no such file or folder' missing
check 0 usage --help
check 0 '--login MACHINE@TIME' --help

printf '\377' > binary.lab
check 2 "the file isn't UTF-8 text" binary.lab

# A report that nobody could read isn't a success.
code=0
"$PROGRAM" swap.lab > /dev/full 2> out || code=$?
if [ "$code" != 3 ] || ! grep -qF 'output was lost' out; then
  echo "expected 3 for lost output, but got $code: $(cat out)"
  exit 1
fi
