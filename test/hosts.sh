#!/bin/sh
# Builds the library for C, and runs its callers. It runs in the package's folder.
set -eu

work=$(mktemp -d)
trap 'rm -rf "$work"' EXIT

stet build --lib c brassbeat.stet -o "$work"
for program in make_parade find_loops test_parade; do
  cc -O2 -Wall -Wextra -Werror -iquote "$work" "hosts/c/$program.c" "$work/libbrassbeat.a" \
    -pthread -lm -o "$work/$program"
done
cd "$work"

# An hour of stereo, which takes 640 MB.
./test_parade 60

./make_parade > parade.raw
./find_loops parade.raw 44100 2 85 140 16 > found.txt
test "$(grep -c ' beats, ' found.txt)" = 2
test "$(grep -c 'uncertain' found.txt)" = 3
# Each tune's tempo rises and falls, so a loop's ends match around its one peak and its one trough.
test "$(grep -c '^loop: ' found.txt)" = 4

# One mark is on the first tune's ninth beat, and one is in the crowd. The second tune has none.
./find_loops parade.raw 44100 2 85 140 4 4 220500 2300000 > found.txt
grep -qx 'mark: frame 220500 is on beat 6' found.txt
grep -qx 'mark: frame 2300000 is unused' found.txt
test "$(grep -c 'from beat 3 of a bar' found.txt)" = 1
test "$(grep -c '^loop: ' found.txt)" = 2
grep -q '^loop: frames 220220 to 604120,' found.txt

# Each tune stops for a bar, and the first has a mark. Its break is from frame 580,000 to 700,000.
./make_parade --breaks > breaks.raw
./find_loops breaks.raw 44100 2 85 140 6 4 220500 > heard.txt
test "$(grep -c ' beats, ' heard.txt)" = 4
test "$(grep -c '^loop: ' heard.txt)" = 0
./find_loops --carry 3 breaks.raw 44100 2 85 140 6 4 220500 | cmp - heard.txt
./find_loops --carry 8 breaks.raw 44100 2 85 140 6 4 220500 > found.txt
test "$(grep -c ' beats, ' found.txt)" = 2
grep -q '^loop: frames 220220 to 798160,' found.txt
./find_loops --carry 8 breaks.raw 44100 2 85 140 16 > found.txt
test "$(grep -c ' beats, ' found.txt)" = 2

: > empty.raw
./find_loops empty.raw 44100 2 85 140 16 > found.txt
test ! -s found.txt

# Takes the message that's expected, and then the arguments.
refuses() {
  message=$1
  shift
  status=0
  ./find_loops "$@" 2> error.txt || status=$?
  test "$status" = 1
  grep -q "$message" error.txt
}

refuses "can't read" missing.raw 44100 2 85 140 16
printf abc > odd.raw
refuses "ends partway through a sample" odd.raw 44100 2 85 140 16
refuses "whole number" empty.raw 44.1k 2 85 140 16
refuses "sample rate" empty.raw 100 2 85 140 16
refuses "channels" parade.raw 44100 11 85 140 16
refuses "tempos" empty.raw 44100 2 140 85 16
refuses "one beat" empty.raw 44100 2 85 140 0
refuses "one bar" empty.raw 44100 2 85 140 0 4
refuses "2 to 12" empty.raw 44100 2 85 140 4 13
refuses "strictly increase" parade.raw 44100 2 85 140 4 4 9 5
refuses "0 to 16" --carry 17 empty.raw 44100 2 85 140 16
refuses "0 to 16" --carry -1 empty.raw 44100 2 85 140 4 4
refuses "2 to 12" --carry 17 empty.raw 44100 2 85 140 4 13

# With too few arguments, it prints its usage.
status=0
./find_loops parade.raw 44100 2 85 140 2> error.txt || status=$?
test "$status" = 2
grep -q '^usage: find_loops ' error.txt
