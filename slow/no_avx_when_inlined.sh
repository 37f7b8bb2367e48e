#!/bin/sh
# Inlines every call in a copy of the package, which is the most that any profile could, and checks
# that no handler is then built for AVX.
set -eu
. test/common.sh
needs linux x86_64

enter_scratch_project
cp -R "$package"/*.stet "$package/core" .
cp "$package/test/interrupt/every_edit.stet" src
sed -Ei '/fn (out_of_|[A-Za-z]+\.new[(_])/! s/^((pub |internal )?)fn /\1inline fn /' \
  mailboxes.stet core/*.stet core/room/*.stet

stet build src/every_edit.stet --lib c -o out
nm out/libevery_edit.a > symbols.txt
if grep _v3 symbols.txt | grep -v '[._]new'; then
  echo "that's built for AVX"
  exit 1
fi
