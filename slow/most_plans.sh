#!/bin/sh
# Makes the most plans that a job may ask for, on the largest stock and the widest range of speeds.
# It does that one way and in a zigzag, which takes about 13 minutes. Run it in an empty folder, with
# the built program as $PROGRAM.
set -e

cat > job.json <<JOB
{
  "cutter": {"diameter_mm": 20, "teeth": 3, "flute_length_mm": 20},
  "modes": [
    {"direction": "x", "frequency_hz": 910, "damping_ratio": 0.032, "stiffness_n_per_um": 14},
    {"direction": "y", "frequency_hz": 945, "damping_ratio": 0.035, "stiffness_n_per_um": 16}
  ],
  "material": {"tangential_n_per_mm2": 796, "radial_n_per_mm2": 169, "max_speed_m_per_min": 50000},
  "cut": {"milling": "down", "width_mm": 8, "feed_per_tooth_mm": 0.15},
  "spindle": {
    "min_rpm": 1, "max_rpm": 1000000,
    "torque_curve": [{"rpm": 0, "torque_nm": 11}, {"rpm": 1000000, "torque_nm": 1}]
  },
  "stock": {
    "length_mm": 10000, "width_mm": 10000, "depth_mm": 10000,
    "widths_mm": [0.001, $(seq -s , 2 20)], "millings": ["up", "down"], "return_s": 3600
  }
}
JOB

sed 's/"return_s"/"zigzag": true, &/' job.json > zigzag.json

for job in job.json zigzag.json; do
  "$PROGRAM" "$job" --tolerance 0 --top 99 --svg map.svg > out
  grep -q 'Plans for stock' map.svg

  # Each plan clears the stock, keeps to the cutting speed, and is no quicker than the one before.
  awk '
    $2 != "up" && $2 != "down" { next }
    $3 * $4 < 10000 - 1e-6 || $5 * $6 < 10000 - 1e-6 || $7 > 795774 || $9 < time { print; bad = 1 }
    { time = $9; plans++ }
    END { exit bad || plans != 40 }
  ' out
done
