#!/bin/sh
# Compares whole reports that have a stock or a cutting speed with the owner's.
set -e
. "$(dirname "$0")/helpers.sh"

cut_steel() {
  set_field cutter teeth 4
  set_field material tangential_n_per_mm2 2000
  set_field material radial_n_per_mm2 700
  set_field material edge_n_per_mm 30
  set_field cut feed_per_tooth_mm 0.08
}

stiffen_modes_tenfold() { edit_job 's/"stiffness_n_per_um": [0-9]+/&0/g'; }

start_case each_width_and_milling_gives_a_plan
add_stock 200 60 16
add_field stock widths_mm '[8, 12, 16]'
add_field stock millings '["up", "down"]'
add_field stock return_s 1
expect_report

start_case plain_stock_takes_the_cut_and_the_options
add_stock 120.5 50 25
expect_report --margin 10 --tolerance 1 --top 2

start_case cutting_speed_limits_the_plans
cut_steel
add_field material max_speed_m_per_min 250
add_stock 200 45 16
add_field stock widths_mm '[4, 8, 12]'
add_field stock return_s 2
expect_report

start_case cutting_speed_limits_the_picks
add_field material max_speed_m_per_min 880.5
expect_report --top 3

start_case repeated_widths_and_millings_count_once
set_field spindle max_rpm 23999
add_stock 300 30 0.5
add_field stock widths_mm '[10, 16, 15]'
add_field stock millings '["up", "down", "up"]'
add_field stock return_s 0.25
expect_report

start_case plans_skip_unknown_speeds
add_sweep 500 1000
add_stock 200 32 2
add_field stock widths_mm '[8, 16]'
expect_report --top 2

start_case no_plan_when_every_speed_is_too_fast
cut_steel
add_field material max_speed_m_per_min 150
add_stock 200 60 16
expect_report

start_case zigzag_returns_once_for_each_level
add_stock 200 60 16
add_field stock widths_mm '[12]'
add_field stock return_s 1
add_field stock zigzag true
expect_report --top 1

start_case zigzag_with_each_width_and_milling
add_stock 200 60 1
add_field stock widths_mm '[8, 12, 16]'
add_field stock millings '["up", "down"]'
add_field stock return_s 2.5
add_field stock zigzag true
expect_report --top 5

for zigzag in true false; do
  start_case "stiff_tool_with_zigzag_$zigzag"
  stiffen_modes_tenfold
  add_stock 200 16 18
  add_field stock widths_mm '[16, 8, 4]'
  add_field stock return_s 2
  add_field stock zigzag "$zigzag"
  expect_report --top 3
done

start_case cutting_speed_limits_a_zigzag
cut_steel
add_field material max_speed_m_per_min 250
add_stock 200 50 0.3
add_field stock zigzag true
expect_report --top 1

start_case zigzag_with_no_plan_keeps_its_title
add_field material max_speed_m_per_min 100
add_stock 200 60 16
add_field stock return_s 1
add_field stock zigzag true
expect_report

start_case zigzag_is_limited_by_its_way_back
set_field spindle min_rpm 24000
add_stock 100 16 3
add_field stock millings '["down", "up"]'
add_field stock zigzag true
expect_report

start_case zigzag_has_no_plan_if_its_way_back_is_unknown
set_field spindle min_rpm 14566
set_field spindle max_rpm 14566
add_sweep 500 1000
add_stock 100 16 1
add_field stock zigzag true
expect_report

start_case width_to_try_is_wider_than_the_cutter
add_stock 200 10 16
add_field stock widths_mm '[8, 16.001]'
expect_refusal 2 'wider than the cutter'

start_case zigzag_is_neither_true_nor_false
add_stock 200 60 16
add_field stock zigzag '"sometimes"'
expect_refusal 2 zigzag
