#!/bin/sh
# A new user adds the package to a new project. A warm cache would hide any proofs that this repeats.
set -eu

package=$PWD
work=$(mktemp -d)
trap 'rm -rf "$work"' EXIT
mkdir "$work/cache"
export STET_CACHE="$work/cache"

# Runs a command that takes a few seconds, unless it proves the package again, which takes minutes.
within() {
  timeout "$@" && return
  status=$?
  if [ "$status" = 124 ]; then echo "Out of time: $*. See the top of proved.stet." >&2; fi
  exit "$status"
}

stet new "$work/app" tool empty
cd "$work/app"
within 30s stet add "$package" stats/likelihood
