# Helpers for the scripts that try this package from separate programs.
#
# A program's release proves the package's claims that it relies on all over again, without
# proofs/found/. So it can fail while the package's own `stet prove` passes.

package=$PWD
programs=$(mktemp -d)
trap 'rm -rf "$programs"' EXIT

# A new user has no cache, and this machine's may hold a proof that a fresh search wouldn't find.
export STET_CACHE="$programs/cache"

fail() {
  echo "$name: $1"
  exit 1
}

# Starts a program of this name, whose source is on standard input, and goes to its folder.
new_program() {
  name=$1
  cd "$programs"
  stet new "$name" tool empty > log 2>&1 || fail "$(cat log)"
  cd "$name"
  cat > src/main.stet
  stet add "$package" local/ribbon > ../log 2>&1 || fail "$(cat ../log)"
}

# The program must check without a warning, and then release at the first try.
release() {
  stet check > ../log 2>&1 || fail "$(cat ../log)"
  if grep -q ': warning: ' ../log; then fail "$(cat ../log)"; fi
  stet release > ../log 2>&1 || fail "$(cat ../log)"
}

# The release, and `stet run` too, must print what's on standard input when given these arguments.
expect_output() {
  cat > ../expected
  out/main "$@" > ../released
  diff ../expected ../released || fail "the release printed something else"
  stet run -- "$@" > ../ran 2> ../log || fail "$(cat ../log)"
  diff ../expected ../ran || fail "stet run printed something else"
}

# Prints what's inside one of README.md's blocks of code, given its language and its number.
readme_block() {
  awk -v fence="\`\`\`$1" -v wanted="$2" '
    $0 == "```" { is_inside = 0 }
    is_inside
    $0 == fence && ++count == wanted { is_inside = 1 }
  ' "$package/README.md"
}
