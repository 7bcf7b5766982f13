#!/bin/sh
# Compares reports of risky settings with the owner's, which are in warnings.txt.
set -e

here=$(dirname "$0")

# Reports on the example, without its name and after this edit by sed. Options follow.
report() {
  sed -e '/"name"/d' -e "$1" "$here/../examples/aluminium.json" > job.json
  shift
  "$PROGRAM" job.json "$@"
  echo ----
}

# Prints the edit that adds a stock of 200 × 60 mm, with this depth and these other fields.
stock() {
  echo "s/\"cut\":/\"stock\": {\"length_mm\": 200, \"width_mm\": 60, \"depth_mm\": $1, $2}, &/"
}

width() { echo "s/\"width_mm\": 8/\"width_mm\": $1/"; }

two='"widths_mm": [8, 12], "return_s": 3'
null_and_slow='s/: 27/: null, "max_speed_m_per_min": 100/'

{
  report 's/, "edge_n_per_mm": 27//' --top 2
  report 's/: 27/: 0/' --top 2 --tolerance 0.01
  report '/"y"/d; /1780/s/,$//'
  report "$(width 16); $(stock 20 '"widths_mm": [8]')" --top 1
  report "$(stock 20.001 "$two")" --top 1
  report "$(stock 200 "$two")" --top 2
  report "s/910/300/; s/0\.032/0.01/; $(width 4)" --tolerance 0 --top 2
  report "/\"x\"/d; $null_and_slow; $(stock 200 '"zigzag": true')" --tolerance 0.00
} > out

diff "$here/warnings.txt" out
