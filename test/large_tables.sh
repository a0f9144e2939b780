#!/bin/sh
# Each of these tables has to be factored with its facts within 10 s.
set -e
stet build test/large/main.stet -o tmp/large
tmp/large postal_codes adults_by_code
