#!/bin/sh
# The limits in timed/ are for optimized code, and a .stet script here would run several times slower.
set -e
loads="everyday bystanders private_searches"
for load in $loads; do stet build "timed/$load.stet" -o "tmp/$load"; done
for load in $loads; do "tmp/$load"; done
