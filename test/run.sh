#!/bin/sh
# Checks what the built program says when it can't start. It runs in an empty folder.
set -eu

# Runs the program on office.json, and expects exit code 2 and a message.
expect_refusal() {
  code=0
  "$PROGRAM" office.json < /dev/null > out 2> err || code=$?
  if [ "$code" != 2 ] || ! grep -qF -- "$1" err; then
    echo "expected exit code 2 and '$1', but got $code and: $(cat err)"
    exit 1
  fi
}

expect_refusal 'no such file or folder'

echo '{"source": {"name": "A", "command": []}}' > office.json
expect_refusal 'has to name a program'
