# What the scripts in this folder share. It has no #! line, so that it isn't run as a test.

# Runs a command, saves what it prints in the files out and err, and checks its exit code.
expect_exit() {
  expected_code=$1
  shift
  code=0
  "$@" > out 2> err || code=$?
  if [ "$code" != "$expected_code" ]; then
    echo "$*: expected exit code $expected_code, but got $code: $(cat err)"
    exit 1
  fi
}

# Checks that the file $1 contains the text $2.
expect_text() {
  grep -qF -- "$2" "$1" || { echo "expected '$2' in $1, but got: $(cat "$1")"; exit 1; }
}

# Prints the most rounds on the most bells, which would take hours to simulate at the slowest pace.
longest_score() {
  printf 'weights %s\n1234567890ETABCD\nrepeat 99999\n' "$(seq -s ' ' 4 19)"
}
