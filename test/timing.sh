# What the scripts that time a benchmark share. They read it with `.`, and it isn't run by itself.
set -e
folder=$(mktemp -d)
trap 'rm -rf "$folder"' EXIT

# Makes an optimized build of benchmark/$1.stet.
build() { stet build "benchmark/$1.stet" -o "$folder/benchmark"; }

# Runs that build with these arguments, and shows its times.
run() {
  "$folder/benchmark" "$@" > "$folder/times"
  cat "$folder/times"
}

# How long the part $1 took in the latest run.
milliseconds() { sed -n "s/^$1: \([0-9]*\) ms$/\1/p" "$folder/times"; }

# Fails unless the part $1 took at most $2 times as long as $3 milliseconds.
at_most() {
  if ! [ "$(milliseconds "$1")" -le $(($2 * $3)) ]; then
    echo "\"$1\" took more than $2 times $3 ms"
    exit 1
  fi
}
