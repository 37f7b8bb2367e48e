#!/bin/sh
# Checks that a handler isn't built for AVX just because it calls a kernel in a loop. The compiler
# decides that from all that's inlined into the loop, so each one is a program of its own.
set -eu
. test/common.sh
needs linux x86_64

mkdir -p tmp/no_avx_in_loops

# Takes the body of the loop. A function's copy for AVX2 has a name that ends in _v3. Kernel.new
# may have one, since no handler calls it.
check() {
  cat > $program.stet <<STET
import mailboxes { Kernel, Kind, Limits, Mask, Message, Share }

fn main() {
  count = Env.args().size
  shares: List<List<Share>> = if count > 1 { [[Share { kind: 1, kept: 2, ceiling: count }]] } else { [] }
  var kernel = Kernel.new([Limits { capacity: 8 }], task_count: count, blank: [u8(0); 64], shares)
  var sum = 0
  for at in 0..count {
    message = Message { kind: Kind(at), priority: 8, payload: [u8(at); 64] }
    $1
  }

  Console.print("{sum} {kernel.counts(0)}")
}
STET

  stet build $program.stet -o $program > $program.log 2>&1 || { cat $program.log; exit 1; }
  nm $program > $program.txt
  if grep '_v3$' $program.txt | grep -vE ' (prelude\.|mailboxes\.Kernel\.new#)'; then
    echo "that's built for AVX, because of a loop over: $1"
    exit 1
  fi
}

# A literal key or wait cuts paths away, and with them perhaps the only call.
check_with_wait() {
  program=tmp/no_avx_in_loops/$1 wait=$2
  for message in message 'Message { ..message, key: u32(at) }'; do
    check "_ = kernel.send(0, $message, $wait)"
    check "_ = kernel.send_reporting(0, $message, $wait, older => { sum += older.kind })"
  done

  check "if kernel.receive(0, Mask { bits: u32(at) }, $wait) is :message(m) { sum += m.kind }"
}

check_others() {
  program=tmp/no_avx_in_loops/others
  check '_ = kernel.set_share(0, Share { kind: Kind(at), kept: at, ceiling: count })'
  check '_ = kernel.set_share(0, Share { kind: Kind(at) })'
  check 'kernel.advance_to(at)'
  check '_ = kernel.cancel(u32(at))'
  check 'while kernel.next_woken() is some(wakeup) { sum += wakeup.waited }'
  check 'kernel.advance_to(kernel.next_deadline() else at)'
  check 'sum += kernel.counts(u32(at)).queued + kernel.mailbox_count() + kernel.task_count()'
  check 'sum += kernel.kind_counts(u32(at), Kind(at)).peak'
  check 'if kernel.is_running(u32(at)) and kernel.allows(:forever(u32(sum))) { sum += kernel.now() }'
}

# A list that's written out has no search left in it, so the loop over the kinds is at its simplest.
check_set_shares() {
  program=tmp/no_avx_in_loops/set_shares
  check '_ = kernel.set_shares(0, shares[at])'
  check '_ = kernel.set_shares(0, [Share { kind: 1 }, Share { kind: Kind(at), kept: at }])'
  check '_ = kernel.set_shares(0, [])'
}

# These run side by side, to keep the script under a minute.
check_with_wait no_wait :no_wait & groups=$!
check_with_wait up_to ':up_to(u32(at), 5)' & groups="$groups $!"
check_with_wait forever ':forever(u32(at))' & groups="$groups $!"
check_others & groups="$groups $!"
check_set_shares & groups="$groups $!"

status=0
for group in $groups; do wait "$group" || status=1; done
exit $status
