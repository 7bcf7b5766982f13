#!/bin/sh
# Compares whole reports on a job's own cut with the owner's.
set -e
. "$(dirname "$0")/helpers.sh"

start_case light_cut_is_interrupted
set_field cutter teeth 2
set_field cutter flute_length_mm 32
set_field cut width_mm 1.6
expect_report

start_case four_teeth_at_half_width_are_not_interrupted
set_field cutter teeth 4
expect_report --top 2

start_case four_teeth_under_half_width_are_interrupted
set_field cutter teeth 4
set_field cut width_mm 7.999
expect_report --top 2

start_case three_teeth_at_three_quarters_are_not_interrupted
set_field cut width_mm 12
set_field cut milling '"up"'
expect_report --top 2

start_case six_teeth_at_a_quarter_are_not_interrupted
set_field cutter teeth 6
set_field cut width_mm 4
expect_report --top 2

start_case two_teeth_in_a_slot_are_not_interrupted
set_field cutter teeth 2
set_field cut width_mm 16
expect_report --top 2

start_case one_tooth_in_a_slot_is_interrupted
set_field cutter teeth 1
set_field cut width_mm 16
drop_modes_along y
expect_report --top 2

start_case long_name_and_no_known_speed
name='Five-axis machining centre, HSK-A63 24,000 rpm electrospindle, 16 mm three-flute carbide'
name="$name end mill in a shrink-fit holder with 65 mm overhang, aluminium 7075-T6, roughing"
add_section name "\"$name\""
add_sweep 10 20
expect_report --svg map.svg
