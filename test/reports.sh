#!/bin/sh
# Compares whole reports with those that the owner gave, which are in reports.txt.
set -e

here=$(dirname "$0")

# Reports on the example with these teeth, this width and another edit by sed. Options follow.
report() {
  sed -e "s/\"teeth\": 3/\"teeth\": $1/; s/\"width_mm\": 8/\"width_mm\": $2/" -e "$3" \
    "$here/../examples/aluminium.json" > job.json
  shift 3
  "$PROGRAM" job.json "$@"
  echo ----
}

unnamed='/"name"/d'
name='Five-axis machining centre, HSK-A63 24,000 rpm electrospindle, 16 mm three-flute carbide'
name="$name end mill in a shrink-fit holder with 65 mm overhang, aluminium 7075-T6, roughing"
sweep='"sweep": {"from_hz": 10, "to_hz": 20}'

{
  report 2 1.6 "$unnamed; s/\"flute_length_mm\": 20/\"flute_length_mm\": 32/"
  report 4 8 "$unnamed" --top 2
  report 4 7.999 "$unnamed" --top 2
  report 3 12 "$unnamed; s/down/up/" --top 2
  report 6 4 "$unnamed" --top 2
  report 2 16 "$unnamed" --top 2
  report 1 16 "$unnamed; /\"y\"/d; /1780/s/,\$//" --top 2
  report 3 8 "s/\"name\".*/\"name\": \"$name\", $sweep,/" --svg map.svg
} > out

diff "$here/reports.txt" out
