#!/bin/sh
# Builds each whole program in README.md in a fresh project, set up as README.md says, and checks
# that it prints what the comments on its `Console.print` lines show.
set -eu

package=$(pwd)
scratch=$(mktemp -d)
trap 'rm -rf "$scratch"' EXIT

awk -v into="$scratch" '
  /^```stet/ { file = into "/example" ++count ".stet"; next }
  /^```/ { file = "" }
  file { print > file }
' README.md

cd "$scratch"
for example in $(grep -l '^fn main' example*.stet); do
  project=${example%.stet}
  stet new "$project" tool empty > /dev/null
  (
    cd "$project"
    stet add "$package" you/heartbeat > /dev/null
    sed 's|^package you/heartbeat .*|& trusted|' package.stet > trusted && mv trusted package.stet
    cp "../$example" src/main.stet
    stet build > /dev/null
    tmp/main > printed
    sed -n 's|.*Console\.print(.*)  // ||p' src/main.stet | diff - printed
  )

  echo "$project prints what it shows"
done

# A README.md with no programs found in it mustn't pass.
test -s example1/printed
