#!/bin/sh
# Compares reports that have a stock or a cutting speed with the owner's, which are in plans.txt.
set -e

here=$(dirname "$0")

# Reports on the example, without its name and after this edit by sed. Options follow.
report() {
  sed -e '/"name"/d' -e "$1" "$here/../examples/aluminium.json" > job.json
  shift
  "$PROGRAM" job.json "$@" && echo ----
}

# Prints the edit that adds a stock of this length, width and depth, with any other fields.
stock() {
  echo "s/\"cut\":/\"stock\": {\"length_mm\": $1, \"width_mm\": $2, \"depth_mm\": $3${4:+, $4}}, &/"
}

speed() { echo "s/\"edge_n_per_mm\"/\"max_speed_m_per_min\": $1, &/"; }

steel='s/"teeth": 3/"teeth": 4/; s/796/2000/; s/169/700/; s/: 27/: 30/; s/0\.15/0.08/'
sweep='s/"cut":/"sweep": {"from_hz": 500, "to_hz": 1000}, &/'
repeats='"widths_mm": [10, 16, 15], "millings": ["up", "down", "up"], "return_s": 0.25'
stiff='s/"stiffness_n_per_um": [0-9]*/&0/'
six='"widths_mm": [8, 12, 16], "millings": ["up", "down"]'
three='"widths_mm": [16, 8, 4], "return_s": 2'
zigzag='"zigzag": true'

{
  report "$(stock 200 60 16 '"widths_mm": [8, 12, 16], "millings": ["up", "down"], "return_s": 1')"
  report "$(stock 120.5 50 25)" --margin 10 --tolerance 1 --top 2
  report "$steel; $(speed 250); $(stock 200 45 16 '"widths_mm": [4, 8, 12], "return_s": 2')"
  report "$(speed 880.5)" --top 3
  report "/max_rpm/s/24000/23999/; $(stock 300 30 0.5 "$repeats")"
  report "$sweep; $(stock 200 32 2 '"widths_mm": [8, 16]')" --top 2
  report "$steel; $(speed 150); $(stock 200 60 16)"

  report "$(stock 200 60 16 "$zigzag"', "widths_mm": [12], "return_s": 1')" --top 1
  report "$(stock 200 60 1 "$zigzag, $six"', "return_s": 2.5')" --top 5
  report "$stiff; $(stock 200 16 18 "$three, $zigzag")" --top 3
  report "$stiff; $(stock 200 16 18 "$three"', "zigzag": false')" --top 3
  report "$steel; $(speed 250); $(stock 200 50 0.3 "$zigzag")" --top 1
  report "$(speed 100); $(stock 200 60 16 "$zigzag"', "return_s": 1')"
} > out

diff "$here/plans.txt" out

# Checks that the example is refused after this edit, with these words.
refused() {
  code=0
  report "$1" > out 2> err || code=$?
  [ "$code" = 2 ]
  [ ! -s out ]
  grep -q "$2" err
}

refused "$(stock 200 10 16 '"widths_mm": [8, 16.001]')" 'wider than the cutter'
refused "$(stock 200 60 16 '"zigzag": "sometimes"')" zigzag
