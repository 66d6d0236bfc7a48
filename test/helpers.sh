# Helpers for the scripts beside this one, which run in an empty folder.

# Runs a command, saves what it prints in the files out and err, and checks its exit code.
expect_exit() {
  expected_code=$1
  shift
  code=0
  "$@" > out 2> err || code=$?
  if [ "$code" != "$expected_code" ]; then
    echo "$*: expected exit code $expected_code, but got $code: $(tail -1 out) $(tail -1 err)"
    exit 1
  fi
}

not_found() {
  echo "expected '$2' in $1, but got: $(head -1 "$1") ... $(tail -1 "$1")"
  exit 1
}

# These check that a file has some text in a line, or as a whole line.
expect_text() { grep -qF -- "$2" "$1" || not_found "$1" "$2"; }
expect_line() { grep -qxF -- "$2" "$1" || not_found "$1" "$2"; }
