#!/bin/sh
# Checks that an interrupt handler which saves only the general and SSE registers can call a kernel.
# No claim can say that, so this reads the machine code, and needs no processor that has AVX.
set -eu

if [ "$(uname -sm)" != "Linux x86_64" ]; then
  echo "it reads the machine code of a program for x86-64 Linux" > "$SKIP_FILE"
  exit 0
fi

stet build test/interrupt/cases.stet -o tmp/interrupt_cases
tmp/interrupt_cases
objdump -d --no-show-raw-insn tmp/interrupt_cases > tmp/interrupt_cases.txt
stet run test/interrupt/find_avx.stet < tmp/interrupt_cases.txt
