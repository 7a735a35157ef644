#!/bin/sh
# A user's release proves again whichever of the package's claims it relies on, without the proofs
# that are saved here. So every claim that any program could rely on needs a short proof.
set -e
. test/support/user.sh

# That's all that a user gets, apart from proved.stet and proved/, which no program can import.
new_program
mv deps/acme.speedcap "$scratch/speedcap"
cd "$scratch/speedcap"
rm -r proved.stet proved

stet_afresh prove
no_search_was_long
