#!/bin/sh
# Checks that README.md's way to change shares is the one that demo/changing.tests tries, and that it
# prints what README.md says.
set -eu

block() {
  awk -v fence="\`\`\`$1" '
    /^### Changing/ { in_section = 1 }
    in_section && $0 == fence { on = 1; next }
    on && /^```/ { exit }
    on
  ' README.md
}

mkdir -p tmp
block stet | sed 's,^import desk/,import ,' | diff - demo/changing.stet
stet run demo/changing.stet > tmp/changing.txt
block text | diff - tmp/changing.txt
