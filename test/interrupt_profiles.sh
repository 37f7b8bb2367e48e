#!/bin/sh
# For each seed, profiles some handlers on drawn work, builds them with that profile, and reads their
# machine code as test/interrupt.sh does. To try other seeds, give them as arguments.
set -eu
. test/common.sh
needs linux x86_64 cc

mkdir -p tmp/interrupt_profiles
cd tmp/interrupt_profiles

cp "$package/test/interrupt/every_edit_host.c" .
link=$(link_command every_edit every_edit_host.c)
quietly() { "$@" > log.txt 2>&1 || { cat log.txt; exit 1; }; }

for seed in ${*:-137 148 164 196 385 511}; do
  # The seed's bits say which handlers are exported, since the fewer there are, the more is inlined.
  awk -v bits="$seed" '
    /^export fn Desk\.on_/ { if (bits % 2 == 0) sub(/^export/, "pub"); bits = int(bits / 2) }
    { print }
  ' "$package/test/interrupt/every_edit.stet" > every_edit.stet
  sed -En 's/^export fn Desk\.(on_[a-z_]+).*/HANDLER(\1)/p' every_edit.stet > handlers.h
  echo "seed $seed:" $(cat handlers.h)

  rm -rf out every_edit.counts
  quietly stet build every_edit.stet --lib c -o out --profile -- sh -c "$link && ./host $seed"
  rm -r out
  quietly stet build every_edit.stet --lib c -o out
  grep -q 'optimized with every_edit.counts' log.txt
  $link
  find_avx host "$(wc -l < handlers.h)"
done
