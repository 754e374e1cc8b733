# What the scripts here share. Each runs the built program, $PROGRAM, in an empty folder.
set -eu

fail() {
  echo "$(basename "$0"): $*" >&2
  exit 1
}

# Makes the files of the scenario on standard input, in this folder.
make_into() {
  cat > "$1.txt"
  "$PROGRAM" make "$1.txt" --out "$1" > /dev/null || fail "make $1.txt exited with $?"
}

# Runs the program with these arguments. It has to succeed, and within 30 seconds.
run() {
  timeout 30 "$PROGRAM" "$@" || fail "$1 $2 exited with $? (124 means that it took too long)"
}

# This takes a count and a pattern, which that many lines of standard input have to match.
expect_lines() {
  matched=$(grep -c -e "$2") || true
  test "$matched" = "$1" || fail "expected $1 lines that match '$2', but found $matched"
}

# This takes the line that standard input has to end with.
expect_last_line() {
  last=$(tail -n 1)
  test "$last" = "$1" || fail "expected the last line to be '$1', but found '$last'"
}

# This takes two files.
expect_same() {
  cmp "$1" "$2" >&2 || fail "$1 and $2 differ"
}
