#!/bin/sh
# Reads the machine code as test/no_avx_in_calls.sh does, for every size of payload from 1 to 64
# bytes and for other shapes than bytes, in a plain build and with --min.
set -eu
. test/common.sh
needs linux x86_64

mkdir -p tmp/no_avx_for_any_payload
program=tmp/no_avx_for_any_payload/payloads

# Takes a line of main for each payload from standard input.
check() {
  lines=$(cat)
  cat > $program.stet <<STET
import /test/interrupt/cases { with_bytes, with_payloads }

pub type Event = idle | level(F32) | frame([u8; 56])

fn main() {
$lines
}
STET

  for option in '' --min; do
    stet build $option $program.stet -o $program
    $program
    find_avx $program "$(echo "$lines" | wc -l)"
  done
}

for from in $(seq 1 8 64); do
  seq -f '  with_bytes([u8(0); %g])' "$from" $((from + 7)) | check
done

check <<'STET'
  with_payloads(0, 1, 2)
  with_payloads([0; 8], [1; 8], [2; 8])
  with_payloads([i128(0); 4], [i128(1); 4], [i128(2); 4])
  with_payloads([F32(0); 16], [F32(1); 16], [F32(2); 16])
  with_payloads([u8.of(-1); 32], [u8.of(1); 32], [u8.of(2); 32])
  with_payloads(Event.idle, Event.level(0.5), Event.frame([7; 56]))
STET
