# What the scripts in this folder share. Each of them runs the built program, $PROGRAM, in an empty
# folder, and sets time_limit to the seconds that one run may take.
set -eu

fail() {
  echo "$1"
  exit 1
}

# Runs the program on standard input, and saves what it prints in the files out and err. The first
# argument is the exit code that it has to give, and any others are passed on to it.
run_input() {
  expected_code=$1
  shift
  code=0
  timeout "$time_limit" "$PROGRAM" "$@" > out 2> err || code=$?
  [ "$code" = "$expected_code" ] ||
    fail "expected exit code $expected_code, but got $code (124 means too slow): $(cat err)"
}

# Prints the commands in $1 a line at a time. Semicolons separate them as line breaks do.
lines() { printf '%s\n' "$1" | tr ';' '\n'; }

# Runs the commands in $2, which have to give the exit code $1.
run() { lines "$2" | run_input "$1" || fail "that was from: $2"; }

# Expects the file $1 to have each of the other arguments in it.
expect_text() {
  file=$1
  shift
  for text in "$@"; do
    grep -qF -- "$text" "$file" || fail "expected '$text' in $file, but got: $(tail -n 30 "$file")"
  done
}
