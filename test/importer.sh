#!/bin/sh
# Runs the README's example in a project of its own, as the README says to, and then a program that
# makes every call. Such a project has to prove the `proved require`s that it reaches, and the
# prover finds fewer facts by itself there than here.
set -eu
package=$PWD
folder=$(mktemp -d)
trap 'rm -rf "$folder"' EXIT
cd "$folder"

stet new lamp tool empty
cd lamp
stet add "$package" local/previews
echo "  may use tasks" >>package.stet

check() {
  actual=$(stet run src/main.stet)
  if [ "$actual" != "$1" ]; then
    echo "it should print \"$1\", but printed: $actual"
    exit 1
  fi

  stet prove --thorough
}

sed -n '/^```stet$/,/^```$/p' "$package/README.md" | grep -v '^```' >src/main.stet
check "under the lamp: 1"

sed 's|^import previews|import local/previews|' \
  "$package/tests/programs/every_call.stet" >src/main.stet
check "under the lamp: 1
at half the exposure: 0.5"
