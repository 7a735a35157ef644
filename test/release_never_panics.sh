#!/bin/sh
# A user has to be able to release README.md's first example with a claim that it never panics.
set -e
. test/support/user.sh

new_program
readme_sample 1 | awk '{ print } /^fn main/ { print "  claim never panics\n" }' > src/main.stet
grep -q 'claim never panics' src/main.stet
prove_and_release
out/main > printed
echo "at most 620 mm/s" | diff - printed
