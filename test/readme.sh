#!/bin/sh
# Checks that each example in README.md prints what's shown below it, and that its way to change
# shares is the one that demo/changing.tests tries.
set -eu
. test/common.sh

for number in $(seq "$(grep -c '^```stet$' README.md)"); do
  example=tmp/readme_$number
  readme_block stet "$number" |
    sed -e 's,^import desk/mailboxes/,import ,' -e 's,^import desk/,import ,' > $example.stet
  stet run $example.stet > $example.txt
  readme_block text "$number" | diff - $example.txt
done

diff "$(grep -l 'fn change_shares' tmp/readme_*.stet)" demo/changing.stet
