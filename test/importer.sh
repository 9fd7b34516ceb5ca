#!/bin/sh
# Proves and runs the README's example in a project of its own. Such a project has to prove the
# `proved require`s that it reaches, and the prover finds fewer facts by itself there than here.
set -eu
package=$PWD
folder=$(mktemp -d)
trap 'rm -rf "$folder"' EXIT
cd "$folder"

stet new . tool empty
rm -f src/main.tests
stet add "$package" local/previews
echo "  may use tasks" >>package.stet
sed -n '/^```stet$/,/^```$/p' "$package/README.md" | grep -v '^```' >src/main.stet
stet check --fix
stet prove --thorough

actual=$(stet run src/main.stet)
expected="under the lamp: 1
at half the exposure: 0.5"
if [ "$actual" != "$expected" ]; then
  echo "the example printed: $actual"
  exit 1
fi
