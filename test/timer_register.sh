#!/bin/sh
# Checks that a timer handler that's built with a profile leaves the interrupted task's AVX register
# alone. slow/timer_register_in_release.sh does the same for an importer's release.
set -eu
. test/common.sh
needs linux avx2 cc

# A profile is saved beside its program, so this works on a copy.
rm -rf tmp/timer_register
mkdir tmp/timer_register
cd tmp/timer_register
cp "$package/test/interrupt/timer.stet" .
check_timer_register timer.stet build
