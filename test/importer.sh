#!/bin/sh
# Releases README.md's first example as a project of its own. Such a program proves the kernel's
# guards again, and may assume less than the package's own proof does.
set -eu
. test/common.sh

enter_scratch_project
readme_block stet 1 > src/main.stet
stet add "$package" desk/mailboxes

stet check -v > check.txt 2>&1
if grep 'desk.mailboxes.*: warning: ' check.txt; then exit 1; fi

stet release
readme_block text 1 > expected.txt
out/main | diff expected.txt -
