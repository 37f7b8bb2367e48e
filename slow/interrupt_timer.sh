#!/bin/sh
# Profiles the timer handler of test/interrupt_timer.sh in a project of its own, and checks both its
# build and its release. It needs a processor with AVX2, and a C compiler.
set -eu

package=$PWD
project=$(mktemp -d)
trap 'rm -rf "$project"' EXIT
cd "$project"

mkdir src
cp "$package/package.stet" "$package/test/interrupt/timer/host.c" .
sed 's,^import mailboxes,import desk/mailboxes,' "$package/test/interrupt/timer/desk.stet" > src/desk.stet
stet add "$package" desk/mailboxes

run='cc -w -O2 -mgeneral-regs-only -iquote out host.c out/desk_rt.c out/libdesk.a -pthread -o host && ./host'
stet build src/desk.stet --lib c -o out --profile -- sh -c "$run"
for command in build release; do
  rm -r out
  stet $command src/desk.stet --lib c -o out
  sh -c "$run" > register.txt
  echo '1 2 3 4' | diff - register.txt
done
