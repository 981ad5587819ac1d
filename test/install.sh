#!/bin/sh
# A new user adds the package to a new project, and releases README.md's examples. Neither step may
# repeat the package's proofs, which a warm cache would hide.
set -eu

package=$PWD
work=$(mktemp -d)
trap 'rm -rf "$work"' EXIT
mkdir "$work/cache"
export STET_CACHE="$work/cache"

# Runs a command that takes a few seconds, unless it proves the package again, which takes minutes.
within() {
  timeout "$@" && return
  status=$?
  if [ "$status" = 124 ]; then echo "Out of time: $*. See the top of proved.stet." >&2; fi
  exit "$status"
}

stet new "$work/app" tool empty
cd "$work/app"
within 30s stet add "$package" stats/likelihood

# Prints the README's block of code with this number. Each program is followed by what it prints.
readme_block() {
  awk -v wanted="$1" '/^```/ { fences += 1; next } fences == 2 * wanted - 1' "$package/README.md"
}

for program in 1 3; do
  readme_block "$program" > src/main.stet
  within 60s stet release
  out/main > "$work/printed"
  readme_block "$((program + 1))" | diff - "$work/printed"
done
