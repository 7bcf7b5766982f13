#!/bin/sh
# Tests the output and exit codes of the built program.
set -e
. "$(dirname "$0")/helpers.sh"

expect_exit 0 "$example" --csv map.csv --svg map.svg
expect_text map.csv '18167,'
expect_text map.svg '1: 18167 rpm, 7.654 mm'
expect_text out '16 mm cutter, 3 teeth'
expect_text out '░░████1████░░'
expect_text out '1  18167  7.654    8175    500.6    4.73   9.00  motor'
expect_text out '2   9111  8.355    4099    274.0    5.16   4.93  chatter'

# A link to the job is the job.
cp "$example" job.json
ln job.json hard
ln -s job.json soft
for link in hard soft; do
  expect_refusal 2 'would overwrite the job' --csv "$link"
  cmp job.json "$example"
done

expect_exit 2 missing
expect_text err 'no such file or folder'

expect_exit 0 --help
expect_text out usage

start_case output_names_the_job
cp job.json before.json
expect_refusal 2 './job.json would overwrite the job' --csv ./job.json
cmp before.json job.json || fail "the job was changed"

start_case output_cannot_be_saved
expect_refusal 3 nowhere --svg nowhere/map.svg

start_case field_is_misspelled
drop_field spindle max_power_kw
add_field spindle max_power 9
expect_refusal 2 "max_power isn't allowed here"
