#!/bin/sh
# Runs the console's whole load in a built program. The answers are those of the package before it
# was tuned.
set -eu

stet build bench/console.stet -o tmp/console_test
{ tmp/console_test; tmp/console_test scrambled; } | diff test/console.expected -
