#!/bin/sh
# Compares whole reports of risky settings with the owner's.
set -e
. "$(dirname "$0")/helpers.sh"

start_case no_edge_force_warns
drop_field material edge_n_per_mm
expect_report --top 2

start_case zero_edge_force_and_tiny_tolerance_do_not_warn
set_field material edge_n_per_mm 0
expect_report --top 2 --tolerance 0.01

start_case no_mode_along_y_warns
drop_modes_along y
expect_report

start_case interrupted_plan_warns_though_the_cut_is_a_slot
set_field cut width_mm 16
add_stock 200 60 20
add_field stock widths_mm '[8]'
expect_report --top 1

start_case stock_just_deeper_than_the_flutes_warns
add_stock 200 60 20.001
add_field stock widths_mm '[8, 12]'
add_field stock return_s 3
expect_report --top 1

start_case deep_stock_and_interrupted_second_plan_both_warn
add_stock 200 60 200
add_field stock widths_mm '[8, 12]'
add_field stock return_s 3
expect_report --top 2

start_case no_tolerance_warns
set_field modes frequency_hz 300
set_field modes damping_ratio 0.01
set_field cut width_mm 4
expect_report --tolerance 0 --top 2

start_case only_the_heading_warns_with_nothing_to_recommend
drop_modes_along x
set_field material edge_n_per_mm null
add_field material max_speed_m_per_min 100
add_stock 200 60 200
add_field stock zigzag true
expect_report --tolerance 0.00
