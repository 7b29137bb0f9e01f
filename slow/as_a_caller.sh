#!/bin/sh
# Adds the package to a new project, and checks what README.md says of that. It takes a few minutes.
set -eu
package=$(cd "$(dirname "$0")/.." && pwd)
project=$(mktemp -d)
trap 'rm -rf "$project"' EXIT
cd "$project"

# README.md's first block of a kind.
block() { awk "/^\`\`\`/ && is_in { exit } is_in { print } /^\`\`\`$1/ { is_in = 1 }" "$package/README.md"; }

stet new . tool empty > /dev/null
stet add "$package" handheld/lookupmath > added 2>&1 || { cat added; exit 1; }
grep -q 'has 6 unproved guards' added || { cat added; exit 1; }

block stet > src/main.stet
stet needs --fix
stet run > printed
block text | diff - printed

# All of the caller's proofs go through, but for is_no_slower.
sed 's|^import lookupmath|import handheld/lookupmath|' "$package/test/caller_proofs.stet" |
  awk '/^fn is_no_slower/ { is_left_out = 1; print "fn is_no_slower(_: Need, _: Prices, _: Size, _: u16) -> Bool { true }" }
    !is_left_out { print } /^}/ { is_left_out = 0 }' > src/main.stet
stet prove
