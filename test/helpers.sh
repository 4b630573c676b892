# What the scripts share. Each runs the built program, $PROGRAM, in an empty folder.
# A script's own studies, and the reports expected of them, are in the folder that has its name.
examples=$(dirname "$0")/../examples
studies=${0%.sh}

# expect_exit CODE ARGUMENT...
# Runs the program, and saves what it prints in the files out and err.
expect_exit() {
  expected_code=$1
  shift
  code=0
  "$PROGRAM" "$@" > out 2> err || code=$?
  if [ "$code" != "$expected_code" ]; then
    echo "$*: expected exit code $expected_code, but got $code: $(cat err out)"
    exit 1
  fi
}

# expect_text FILE TEXT
expect_text() {
  grep -qF -- "$2" "$1" || { echo "expected '$2' in $1, but got: $(cat "$1")"; exit 1; }
}

# expect_output NAME
# The last run printed exactly NAME.out.
expect_output() { diff "$studies/$1.out" out; }

# expect_report NAME CODE OPTION...
# The study NAME.json gives the report NAME.out.
expect_report() {
  name=$1
  report_code=$2
  shift 2
  expect_exit "$report_code" "$studies/$name.json" "$@"
  expect_output "$name"
}

# expect_refusal NAME MESSAGE OPTION...
# The study NAME.json is refused, and nothing is reported.
expect_refusal() {
  name=$1
  message=$2
  shift 2
  expect_exit 2 "$studies/$name.json" "$@"
  expect_text err "$message"
  diff /dev/null out
}

# with_duration MILLISECONDS STUDY
# Prints the study, with this as its duration_ms.
with_duration() {
  expect_text "$2" '"duration_ms": '
  sed "s/\"duration_ms\": [0-9]*/\"duration_ms\": $1/" "$2"
}
