#!/bin/sh
# A table of 16,384 lines that spells out 15 columns keeps no needless line. It takes about a minute.
# Run it from the project's top.
set -e
stet build bench/main.stet -o tmp/bench
tmp/bench two_majorities
