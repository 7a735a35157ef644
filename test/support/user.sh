# What a user does with the package. Scripts source this from the package's folder.

package=$PWD
scratch=$(mktemp -d)
trap 'rm -rf "$scratch"' EXIT

quietly() { "$@" > "$scratch/log" 2>&1 || { cat "$scratch/log"; exit 1; }; }

# Moves to a new program that has just added the package.
new_program() {
  cd "$(mktemp -d "$scratch/XXXXXX")"
  quietly stet new . tool empty
  quietly stet add "$package" acme/speedcap
}

# Runs stet as on a new machine, with no saved proofs and an empty cache. Even `stet add` leaves
# proofs in the cache, which can stand in for one that this program wouldn't find.
stet_afresh() {
  rm -rf proofs "$scratch/cache"
  quietly env STET_CACHE="$scratch/cache" stet "$@"
}

# A long search that succeeds in one program may reach its limit in another. Stet saves each such
# proof, so there must be none saved.
no_search_was_long() {
  [ -d proofs ] || return 0
  echo "These took a long search. Add proof steps, with a comment so that pruning keeps them:"
  ls proofs/found
  exit 1
}

# Writes out/main.
prove_and_release() {
  stet_afresh prove
  no_search_was_long
  stet_afresh release
  no_search_was_long
}

# Prints README.md's sample with this number, counting from 1, or all of them if there's no number.
readme_sample() {
  awk -v wanted="$1" '
    /^```/ { is_inside = $0 == "```stet"; number += is_inside; next }
    is_inside && (wanted == "" || number == wanted)
  ' "$package/README.md"
}
