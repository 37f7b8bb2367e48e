#!/bin/sh
# Profiles the timer handler of test/timer_register.sh in a project of its own, and checks both its
# build and its release.
set -eu
. test/common.sh
needs linux avx2 cc

enter_scratch_project
sed 's,^import mailboxes,import desk/mailboxes,' "$package/test/interrupt/timer.stet" > src/timer.stet
stet add "$package" desk/mailboxes
check_timer_register src/timer.stet build release
