#!/bin/sh
# Profiles handlers on work that's drawn from each seed, builds them with that profile, and reads
# their machine code as test/interrupt.sh does. To try other seeds, give them as arguments.
set -eu

if [ "$(uname -sm)" != "Linux x86_64" ] || ! command -v cc > /dev/null; then
  echo "it needs x86-64 Linux and a C compiler" > "$SKIP_FILE"
  exit 0
fi

# A profile is saved beside its program, so this works on a copy.
package=$PWD
rm -rf tmp/interrupt_profiles
mkdir -p tmp
cp -R test/interrupt/drawn tmp/interrupt_profiles
cd tmp/interrupt_profiles

link='cc -O2 -iquote out host.c out/desk_rt.c out/libdesk.a -pthread -o host'
handler_count=$(grep -c '^export fn Desk\.on_' desk.stet)
quietly() { "$@" > log.txt 2>&1 || { cat log.txt; exit 1; }; }

for seed in ${*:-1 2 3}; do
  echo "seed $seed"
  rm -rf out desk.counts
  quietly stet build desk.stet --lib c -o out --profile -- sh -c "$link && ./host $seed"
  rm -r out
  quietly stet build desk.stet --lib c -o out
  grep -q 'optimized with desk.counts' log.txt
  $link
  objdump -d --no-show-raw-insn host > host.txt
  stet run "$package/test/interrupt/find_avx.stet" -- "$handler_count" < host.txt
done
