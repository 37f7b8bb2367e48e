#!/bin/sh
# Checks that an interrupt handler which saves only the general and SSE registers can call a kernel.
# No claim can say that, so this reads the machine code, and needs no processor that has AVX.
set -eu
. test/common.sh

# The machine code doesn't show a `simd` that the compiler has found no use for yet. Only the
# constructors and the script runner's pauses are out of a handler's reach.
if grep -nE '^[^/]*\bsimd\b' mailboxes.stet rules.stet core/*.stet core/*/*.stet |
    grep -vE '^core/pauses\.stet:| fn [A-Za-z]+\.new[(_]'; then
  echo "an interrupt handler may reach that, so it can't be simd"
  exit 1
fi

needs linux x86_64

for call in $(sed -En 's/^pub (inline |simd )?fn Kernel\.([a-z_]+).*/\2/p' mailboxes.stet); do
  if [ "$call" != new ] && ! grep -q "kernel\.$call(" test/interrupt/handlers.stet; then
    echo "test/interrupt/handlers.stet has to call $call"
    exit 1
  fi
done

stet build test/interrupt/cases.stet -o tmp/no_avx_in_calls
tmp/no_avx_in_calls
find_avx tmp/no_avx_in_calls 4
