#!/bin/sh
# For each seed, profiles some handlers on drawn work, builds them with that profile, and reads
# their machine code as test/no_avx_in_calls.sh does. To try other seeds, give them as arguments.
set -eu
. test/common.sh
needs linux x86_64 cc

mkdir -p tmp/no_avx_with_profiles
cd tmp/no_avx_with_profiles

cp "$package/test/interrupt/every_edit_host.c" .
link=$(link_command every_edit every_edit_host.c)
quietly() { "$@" > log.txt 2>&1 || { cat log.txt; exit 1; }; }

# A seed's bits say which handlers are exported, from the first in every_edit.stet up. The fewer
# there are, the more is inlined. So all but the last seed have just three: one call that makes
# tasks wait, one that can end their waits, and next_woken, which lets them wait again.
#
#   137  send and set_share
#   148  receive and advance_to
#   164  receive and next_deadline, which once found AVX in Seats.sit
#   196  receive and cancel
#   385  send and set_shares
#   511  all nine, and the only one with send_reporting
for seed in ${*:-137 148 164 196 385 511}; do
  awk -v bits="$seed" '
    /^export fn Desk\.on_/ { if (bits % 2 == 0) sub(/^export/, "pub"); bits = int(bits / 2) }
    { print }
  ' "$package/test/interrupt/every_edit.stet" > every_edit.stet
  sed -En 's/^export fn Desk\.(on_[a-z_]+).*/HANDLER(\1)/p' every_edit.stet > handlers.h
  echo "seed $seed:" $(cat handlers.h)

  rm -rf out every_edit.counts
  quietly stet build every_edit.stet --lib c -o out --profile -- sh -c "$link && ./host $seed"
  rm -r out
  quietly stet build every_edit.stet --lib c -o out
  grep -q 'optimized with every_edit.counts' log.txt
  $link
  find_avx host "$(wc -l < handlers.h)"
done
