#!/bin/sh
# Checks that no call takes a page fault on a kernel's storage. Each kernel has a process of its own,
# so that it can't be given memory that another has touched.
set -eu
. test/common.sh
needs linux cc

cc test/page_faults/small_pages.c -o tmp/small_pages

status=0
check() {
  faults=$(tmp/small_pages "$@")
  if [ "$faults" != 0 ]; then echo "$* took $faults page faults"; status=1; fi
}

stet build test/page_faults/fillers.stet -o tmp/page_faults_fillers
check tmp/page_faults_fillers

stet build test/page_faults/timeouts.stet -o tmp/page_faults_timeouts
check tmp/page_faults_timeouts 10000
check tmp/page_faults_timeouts 100000

# Takes a name, a payload's type, its blank, a value that fills it, and how large a kernel may be.
check_payload() {
  program=tmp/page_faults_$1
  sed -e 's,^import \./,import /test/page_faults/,' -e "s/^type Payload = .*/type Payload = $2/" \
    -e "s/blank: 0/blank: $3/" -e "s/^\(const filling: Payload\) = .*/\1 = $4/" \
    test/page_faults/everything.stet > $program.stet
  stet build $program.stet -o $program
  for size in 1 $(($5 / 100)) $(($5 / 10)) $5; do
    check $program 1 $size 0
    check $program 1 0 $size
    check $program $((size / 50 + 1)) 50 $size
  done
}

check_payload number Int 0 -1 200000
check_payload zeros '[u8; 9000]' '[0; 9000]' '[255; 9000]' 2000
check_payload variant 'idle | frame([u8; 9000])' :idle ':frame([255; 9000])' 2000
exit $status
