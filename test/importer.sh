#!/bin/sh
# Releases README.md's first example as a project of its own. Such a
# program proves the kernel's guards again, and may assume less than the package's own proof does.
set -eu

package=$PWD
project=$(mktemp -d)
trap 'rm -rf "$project"' EXIT
cd "$project"

block() { awk -v fence="\`\`\`$1" '$0 == fence { on = 1; next } on && /^```/ { exit } on' "$package/README.md"; }

mkdir src
cp "$package/package.stet" .
block stet > src/main.stet
stet add "$package" desk/mailboxes

stet check -v > check.txt 2>&1
if grep 'desk.mailboxes.*: warning: ' check.txt; then exit 1; fi

stet release
block text > expected.txt
out/main | diff expected.txt -
