#!/bin/sh
# For each seed, profiles some handlers on drawn work, builds them with that profile, and reads their
# machine code as test/interrupt.sh does. To try other seeds, give them as arguments.
set -eu

if [ "$(uname -sm)" != "Linux x86_64" ] || ! command -v cc > /dev/null; then
  echo "it needs x86-64 Linux and a C compiler" > "$SKIP_FILE"
  exit 0
fi

tests=$PWD/test/interrupt
mkdir -p tmp/interrupt_profiles
cd tmp/interrupt_profiles

link="cc -O2 -iquote out -iquote . $tests/drawn/host.c out/desk_rt.c out/libdesk.a -pthread -o host"
quietly() { "$@" > log.txt 2>&1 || { cat log.txt; exit 1; }; }

for seed in ${*:-137 148 164 196 385 511}; do
  # The seed's bits say which handlers are exported, since the fewer there are, the more is inlined.
  awk -v bits="$seed" '
    /^export fn Desk\.on_/ { if (bits % 2 == 0) sub(/^export/, "pub"); bits = int(bits / 2) }
    { print }
  ' "$tests/drawn/desk.stet" > desk.stet
  sed -En 's/^export fn Desk\.(on_[a-z_]+).*/HANDLER(\1)/p' desk.stet > handlers.h
  echo "seed $seed:" $(cat handlers.h)

  rm -rf out desk.counts
  quietly stet build desk.stet --lib c -o out --profile -- sh -c "$link && ./host $seed"
  rm -r out
  quietly stet build desk.stet --lib c -o out
  grep -q 'optimized with desk.counts' log.txt
  $link
  objdump -d --no-show-raw-insn host > host.txt
  stet run "$tests/find_avx.stet" -- "$(wc -l < handlers.h)" < host.txt
done
