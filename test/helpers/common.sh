# Each script in test/ starts by reading this, in the package's folder. It builds the library for C.
# The scripts run side by side, so each has a folder of its own, $work, which goes when it ends.
set -eu

work=$(mktemp -d)
trap 'rm -rf "$work"' EXIT

fail() {
  echo "$0: $1" >&2
  exit 1
}

# Takes what's being checked, what was found, and what it should be.
check() { [ "$2" = "$3" ] || fail "$1: got '$2', and expected '$3'"; }

# Builds the program $1.c as $work/$1. It's in hosts/c, unless $2 names another folder.
compile() {
  cc -O2 -Wall -Wextra -Werror -iquote "$work/c" "${2:-hosts/c}/$1.c" "$work/c/liblogkeeper.a" -pthread \
    -o "$work/$1" || fail "$1.c doesn't compile"
}

# Runs a program that has been compiled, which has to succeed.
run() {
  program=$1
  shift
  "$work/$program" "$@" || fail "$program $* exited with $?"
}

stet build --lib c logkeeper.stet -o "$work/c" || fail "the library doesn't build"
