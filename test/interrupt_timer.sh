#!/bin/sh
# Checks that a timer handler that's built with a profile leaves the interrupted task's AVX register
# alone. slow/interrupt_timer.sh does the same for an importer's release.
set -eu

if ! grep -qsw avx2 /proc/cpuinfo || ! command -v cc > /dev/null; then
  echo "it needs Linux, a processor with AVX2 and a C compiler" > "$SKIP_FILE"
  exit 0
fi

# A profile is saved beside its program, so this works on a copy.
rm -rf tmp/interrupt_timer
mkdir -p tmp
cp -R test/interrupt/timer tmp/interrupt_timer
cd tmp/interrupt_timer

run='cc -w -O2 -mgeneral-regs-only -iquote out host.c out/desk_rt.c out/libdesk.a -pthread -o host && ./host'
stet build desk.stet --lib c -o out --profile -- sh -c "$run"
rm -r out
stet build desk.stet --lib c -o out
sh -c "$run" > register.txt
echo '1 2 3 4' | diff - register.txt
