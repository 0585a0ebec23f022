#!/bin/sh
# Builds and runs each program in timed/, or just those that are named, as in `test/timed.sh resizes`.
# Their limits are for optimized code, and a .stet script here would run several times slower.
set -e
programs=${*:-$(basename -s .stet timed/*.stet)}
for program in $programs; do stet build "timed/$program.stet" -o "tmp/$program"; done

# Their limits are on CPU time, so they can run side by side.
jobs=
for program in $programs; do
  "tmp/$program" || { echo "timed/$program.stet failed"; exit 1; } &
  jobs="$jobs $!"
done

status=0
for job in $jobs; do wait "$job" || status=1; done
exit $status
