#!/bin/sh
# The limits in timed/ are for optimized code, and a .stet script here would run several times slower.
set -e
loads="stencils overlapping_teams"
for load in $loads; do stet build "timed/$load.stet" -o "tmp/$load"; done
for load in $loads; do "tmp/$load"; done
