#!/bin/sh
# Each of these tables has to be factored with its facts within 10 s.
set -e
stet build bench/main.stet -o tmp/bench
tmp/bench postal_codes adults_by_code every_code billing_by_code plan_by_code
tmp/bench code_and_permit some_need_a_permit code_or_permit two_large_columns
tmp/bench 8_of_30 3_of_60 5_of_30 14_of_30 30_of_100 3_of_1200
