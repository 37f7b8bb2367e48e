#!/bin/sh
# Checks that no call takes a page fault on a kernel's storage. Each kernel has a process of its own,
# so that it can't be given memory that another has touched.
set -eu

if [ "$(uname -s)" != Linux ]; then
  echo "it counts page faults as Linux does" > "$SKIP_FILE"
  exit 0
fi

status=0
check() {
  faults=$("$@")
  if [ "$faults" != 0 ]; then echo "$* took $faults page faults"; status=1; fi
}

stet build test/page_faults/timeouts.stet -o tmp/page_faults_timeouts
check tmp/page_faults_timeouts 10000
check tmp/page_faults_timeouts 100000
exit $status
