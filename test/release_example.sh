#!/bin/sh
# A user has to be able to release README.md's first example, unchanged.
set -e
. test/support/user.sh

new_program
readme_sample 1 > src/main.stet
prove_and_release
out/main > printed
echo "at most 620 mm/s" | diff - printed
