#!/bin/sh
# Checks that a graded chart for 50,000 bodies takes at most two seconds. It makes its own build,
# since a plain `stet test --scripts` gives scripts one with no vector code.
set -eu
cd "$(dirname "$0")/.."

stet build -o tmp/sizes
python3 examples/make_bodies.py 50000 > tmp/50000.csv
for grade in any 40,40,40,5; do
  timeout 2 tmp/sizes tmp/50000.csv --grade "$grade" > tmp/report ||
    { echo "--grade $grade failed, or took over two seconds"; exit 1; }
  grep Fitted tmp/report
done
