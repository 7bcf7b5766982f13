#!/bin/sh
# Maps the widest range of speeds that a job may have, with 40 modes, and saves both outputs.
set -e

modes=$(awk 'BEGIN {
  for (i = 0; i < 40; i++) {
    printf "%s{\"direction\": \"%s\", \"frequency_hz\": %d, ", i ? "," : "", i % 2 ? "y" : "x", 300 + 190 * i
    printf "\"damping_ratio\": 0.02, \"stiffness_n_per_um\": %d}", 20 + i
  }
}')

cat > job.json <<JOB
{
  "cutter": {"diameter_mm": 16, "teeth": 3, "flute_length_mm": 20},
  "modes": [$modes],
  "material": {"tangential_n_per_mm2": 796, "radial_n_per_mm2": 169},
  "cut": {"milling": "down", "width_mm": 8, "feed_per_tooth_mm": 0.15},
  "spindle": {
    "min_rpm": 1, "max_rpm": 1000000,
    "torque_curve": [{"rpm": 0, "torque_nm": 11}, {"rpm": 1000000, "torque_nm": 1}]
  }
}
JOB

"$PROGRAM" job.json --csv map.csv --svg map.svg > out
grep -q '^5 ' out
grep -q '</svg>' map.svg

# Each speed has its line, and keeps the default margin and the motor's limit.
awk -F, '
  NR > 1 && ($1 != NR - 1 || $6 == "unknown" || $5 > 0.8 * $2 + 1e-9 || $5 > $4) { print; bad = 1 }
  END { exit bad || NR != 1000001 }
' map.csv
