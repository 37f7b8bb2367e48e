#!/bin/sh
# Checks that a handler isn't built for AVX just because it calls a kernel in a loop. The compiler
# decides that from all that's inlined into the loop, so each one is a program of its own.
set -eu

if [ "$(uname -sm)" != "Linux x86_64" ]; then
  echo "it reads the symbols of a program for x86-64 Linux" > "$SKIP_FILE"
  exit 0
fi

mkdir -p tmp/interrupt_loops
program=tmp/interrupt_loops/handler

# Takes the body of the loop. A function's copy for AVX2 has a name that ends in _v3.
check() {
  cat > $program.stet <<STET
import mailboxes { Kernel, Kind, Limits, Mask, Message }

fn main() {
  count = Env.args().size
  var kernel = Kernel.new([Limits { capacity: 8 }], task_count: count, blank: [u8(0); 64]), sum = 0
  for at in 0..count {
    message = Message { kind: Kind(at), priority: 8, payload: [u8(at); 64] }
    $1
  }

  Console.print("{sum} {kernel.counts(0)}")
}
STET

  stet build $program.stet -o $program > $program.log 2>&1 || { cat $program.log; exit 1; }
  nm $program > $program.txt
  if grep '_v3$' $program.txt | grep -v ' prelude\.'; then
    echo "that's built for AVX, because of a loop over: $1"
    exit 1
  fi
}

check '_ = kernel.send(0, message)'
