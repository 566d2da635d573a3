#!/bin/sh
# Runs the tests that draw workbooks on many more seeds than the gate does: slow/seeds.sh [COUNT]
set -eu

project=$(cd "$(dirname "$0")/.." && pwd)
copy=$(mktemp -d)
trap 'rm -rf "$copy"' EXIT
cp -R "$project/package.stet" "$project/src" "$copy"
sed "s/^pub const seeds = .*/pub const seeds = ${1:-10000}/" "$project/src/trials.tests" \
  > "$copy/src/trials.tests"
cd "$copy"
stet test --optimized
