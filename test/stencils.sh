#!/bin/sh
# The limits in timed/ are for optimized code, and a .stet script here would run several times slower.
set -e
stet build timed/stencils.stet -o tmp/stencils
tmp/stencils
