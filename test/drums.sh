#!/bin/sh
# Builds the library for C, and sweeps drum lines over every tempo. It runs in the package's folder.
set -eu

work=$(mktemp -d)
trap 'rm -rf "$work"' EXIT

stet build --lib c brassbeat.stet -o "$work"
cc -O2 -Wall -Wextra -Werror -iquote "$work" hosts/c/test_drums.c "$work/libbrassbeat.a" \
  -pthread -lm -o "$work/test_drums"

jobs=
for group in street_beat even_eighths late_bell leans noise; do
  "$work/test_drums" "$group" &
  jobs="$jobs $!"
done

status=0
for job in $jobs; do wait "$job" || status=1; done
exit "$status"
