#!/bin/sh
# Checks that README.md's way to change shares is the one that demo/changing.tests tries, and that it
# prints what README.md says.
set -eu
. test/common.sh

readme_block stet 3 | sed 's,^import desk/,import ,' | diff - demo/changing.stet
stet run demo/changing.stet > tmp/changing.txt
readme_block text 3 | diff - tmp/changing.txt
