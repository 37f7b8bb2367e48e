#!/bin/sh
# Inlines every call in a copy of the package, which is the most that any profile could, and checks
# that no handler is then built for AVX. It's for x86-64 Linux.
set -eu

package=$PWD
project=$(mktemp -d)
trap 'rm -rf "$project"' EXIT
cd "$project"

mkdir handlers
cp -R "$package"/*.stet "$package/core" .
cp "$package/test/interrupt/drawn/desk.stet" handlers
sed -Ei '/fn (out_of_|[A-Za-z]+\.new[(_])/! s/^((pub |internal )?)fn /\1inline fn /' \
  mailboxes.stet core/*.stet core/room/*.stet

stet build handlers/desk.stet --lib c -o out
nm out/libdesk.a > symbols.txt
if grep _v3 symbols.txt | grep -v '[._]new'; then
  echo "that's built for AVX"
  exit 1
fi
