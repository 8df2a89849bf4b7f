#!/bin/sh
set -e

# Releases the README's example from another project, under `must not panic`, and compares what it
# prints. That can fail even though all of this package's own proofs pass.
package=$PWD
caller=$(mktemp -d)
trap 'rm -rf "$caller"' EXIT

readme_block() { sed -n "/^\`\`\`$1\$/,/^\`\`\`\$/p" "$package/README.md" | sed '1d;$d'; }

cd "$caller"
cp "$package/package.stet" .
mkdir src
stet add "$package" acme/rollout
{ printf 'must not panic\n\n'; readme_block stet; } > src/main.stet
stet release

out/main > printed
readme_block text | diff - printed
