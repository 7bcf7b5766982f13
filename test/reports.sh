#!/bin/sh
# Compares whole reports on a job's own cut with the owner's.
set -e
. "$(dirname "$0")/helpers.sh"

start_case light_cut_is_interrupted
set_field cutter teeth 2
set_field cutter flute_length_mm 32
set_field cut width_mm 1.6
expect_report

start_case four_teeth_at_half_width_are_not_interrupted
set_field cutter teeth 4
expect_report --top 2

start_case four_teeth_under_half_width_are_interrupted
set_field cutter teeth 4
set_field cut width_mm 7.999
expect_report --top 2

start_case three_teeth_at_three_quarters_are_not_interrupted
set_field cut width_mm 12
set_field cut milling '"up"'
expect_report --top 2

start_case six_teeth_at_a_quarter_are_not_interrupted
set_field cutter teeth 6
set_field cut width_mm 4
expect_report --top 2

start_case two_teeth_in_a_slot_are_not_interrupted
set_field cutter teeth 2
set_field cut width_mm 16
expect_report --top 2

start_case one_tooth_in_a_slot_is_interrupted
set_field cutter teeth 1
set_field cut width_mm 16
drop_modes_along y
expect_report --top 2

start_case long_name_and_no_known_speed
name='Five-axis machining centre, HSK-A63 24,000 rpm electrospindle, 16 mm three-flute carbide'
name="$name end mill in a shrink-fit holder with 65 mm overhang, aluminium 7075-T6, roughing"
add_section name "\"$name\""
add_sweep 10 20
expect_report --svg map.svg

start_case picks_after_the_ninth_are_stars
set_field spindle min_rpm 1000
set_field spindle max_rpm 6500
expect_report --top 11 --tolerance 0.5

start_case unknown_ranges_after_the_fourth_are_counted
add_sweep 900 960
expect_report --top 2

start_case torque_curve_without_its_knee
drop_field spindle max_power_kw
first='{"rpm": 0, "torque_nm": 11}'
after_knee='{"rpm": 20000, "torque_nm": 4.4}, {"rpm": 24000, "torque_nm": 3.2}'
set_field spindle torque_curve "[$first, $after_knee]"
expect_report --margin 0 --top 3
