# What the scripts share. Each runs in an empty folder, with the built program as $PROGRAM.
here=$(dirname "$0")
example=$here/../examples/aluminium.json
case_name=$(basename "$0")

fail() {
  echo "$case_name: $1"
  exit 1
}

# Runs the program, saves what it prints in the files out and err, and checks its exit code.
expect_exit() {  # CODE ARGUMENT...
  expected_code=$1
  shift
  code=0
  "$PROGRAM" "$@" > out 2> err || code=$?
  [ "$code" = "$expected_code" ] \
    || fail "$*: expected exit code $expected_code, but got $code: $(cat err)"
}

expect_text() {  # FILE TEXT
  grep -qF -- "$2" "$1" || fail "expected '$2' in $1, but got: $(cat "$1")"
}

# The report on job.json has to be the owner's, which is in expected/ under the case's name.
expect_report() {  # OPTION...
  expect_exit 0 job.json "$@"
  diff "$here/expected/$case_name.txt" out || fail "the report isn't the expected one"
}

expect_refusal() {  # CODE MESSAGE OPTION...
  refusal_code=$1 message=$2
  shift 2
  expect_exit "$refusal_code" job.json "$@"
  expect_text err "$message"
  [ ! -s out ] || fail "expected no report, but got: $(cat out)"
}

# Writes the example to job.json, without its name. It's on one line, for the edits below.
start_case() {  # NAME
  case_name=$1
  sed '/"name":/d' "$example" | tr -s '\n ' ' ' > job.json
}

edit_job() {  # SED_SCRIPT
  sed -E "$1" job.json > edited.json
  if cmp -s job.json edited.json; then fail "this edit changed nothing: $1"; fi
  mv edited.json job.json
}

# In `modes`, this sets the first mode's field.
set_field() {  # SECTION FIELD VALUE
  edit_job "s/(\"$1\": [^}]*\"$2\": )(\[[^]]*\]|[^, }]*)/\1$3/"
}

add_field() {  # SECTION FIELD VALUE
  edit_job "s/\"$1\": \{/& \"$2\": $3,/"
}

drop_field() {  # SECTION FIELD
  edit_job "s/(\"$1\": [^}]*), \"$2\": [^, }]*/\1/"
}

add_section() {  # SECTION VALUE
  edit_job "s/^\{/& \"$1\": $2,/"
}

add_stock() {  # LENGTH_MM WIDTH_MM DEPTH_MM
  add_section stock "{\"length_mm\": $1, \"width_mm\": $2, \"depth_mm\": $3}"
}

add_sweep() {  # FROM_HZ TO_HZ
  add_section sweep "{\"from_hz\": $1, \"to_hz\": $2}"
}

drop_modes_along() {  # DIRECTION
  edit_job "s/\{ \"direction\": \"$1\"[^}]*\},? //g; s/, \]/ ]/"
}
