# What the shell tests share. Each of them runs in the package's folder, once test/hosts.sh has built
# the library and the programs, and begins by reading this file.
set -eu
package=$PWD
checkout=$package/dist/checkout
scratch=$(mktemp -d)
trap 'rm -rf "$scratch"' EXIT
cd "$scratch"

# Runs the function of this name in an empty folder, so that it finds no other check's files. Don't
# call it in a condition, where the shell would carry on past a command that fails.
check() (
  name=$1
  trap 'test $? = 0 || echo "$0: $name failed" >&2' EXIT
  mkdir "$name"
  cd "$name"
  "$name"
)

# Makes a new till in the current folder. 15 TL of a sale is left to pay, and then come these events.
start() {
  rm -f till.state
  printf '%s\n' 'refill 4 30' 'sale 1 2500' 'note 1000' 'stored ticket 1' "$@" | "$checkout"
}
