# What a user does with the package. Scripts source this from the package's folder.

package=$PWD
scratch=$(mktemp -d)
trap 'rm -rf "$scratch"' EXIT

quietly() { "$@" > "$scratch/log" 2>&1 || { cat "$scratch/log"; exit 1; }; }

# Moves to a new program that has just added the package.
new_program() {
  cd "$(mktemp -d "$scratch/XXXXXX")"
  quietly stet new . tool empty
  quietly stet add "$package" acme/speedcap
}

# Runs stet as on a new machine, with no saved proofs and an empty cache. Even `stet add` leaves
# proofs in the cache, which can stand in for one that this program wouldn't find.
stet_afresh() {
  rm -rf proofs "$scratch/cache"
  quietly env STET_CACHE="$scratch/cache" stet "$@"
}

# Writes out/main.
prove_and_release() {
  stet_afresh prove
  stet_afresh release
}

# Prints README.md's sample with this number, counting from 1, or all of them if there's no number.
readme_sample() {
  awk -v wanted="$1" '
    /^```/ { is_inside = $0 == "```stet"; number += is_inside; next }
    is_inside && (wanted == "" || number == wanted)
  ' "$package/README.md"
}
