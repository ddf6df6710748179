#!/bin/sh
# Runs the built program, $PROGRAM, on large pools and on each way of ending.
set -e

# Writes a pool with a rule, a clip for each of some weights, and one more line.
pool() {
  echo "pool p"
  count=0
  for weight in $2; do
    count=$((count + 1))
    echo "clip c$count weight $weight"
  done
  echo "rule $1"
  echo "$3"
}

# Runs the program on standard input, and checks its exit code and a piece of its report.
expect() {
  code=0
  "$PROGRAM" > out || code=$?
  if [ "$code" != "$1" ] || ! grep -qF -- "$2" out; then
    echo "expected exit code $1 and '$2', but got $code and:"
    cat out
    exit 1
  fi
}

# The same, within ten seconds of the processor's time.
expect_soon() {
  (ulimit -t 10 && expect "$@")
}

# Checks that a piece of the report is printed ahead of a search, which is stopped after a second.
expect_before_search() {
  (ulimit -t 1 && "$PROGRAM" --max-added 1000000000 > out) 2> err || true
  if ! grep -qF -- "$1" out || grep -q "Target: " out; then
    echo "expected '$1' before the search, but got:"
    cat out
    exit 1
  fi
}

pairs="alike c1 c2
alike c3 c4"

large_pools_are_solved() {
  pool "bag ban 3" "$(yes 1 | head -n 1000)" | expect 0 "1/1000"
  pool "bag ban 3 by clip" "$(yes 1 | head -n 1000)" "$pairs" | expect 0 "1/1000"
  pool "bag seam 4" "3 3 2 2 2 1 1 1 1 1" | expect 0 "3/17"
  pool "weighted ban 4" "$(seq 12)" "target 0% within 4" | expect 0 "Met: 0% do."
  pool "weighted ban 1" "1000000000 1000000000" | expect 0 "1/2"
}

large_pools_are_rejected() {
  pool "weighted ban 1000000000" "1 2 3" "target 1% within 1" | expect 1 "c3 c2 c1"
  pool "bag ban 2" "$(seq 20)" | expect 1 "REJECTED"
  pool "bag seam 2" "1000000000 1" | expect 1 "Finding the sequence takes over 1,000,000"
}

too_many_states_are_given_up_on() {
  pool "weighted ban 9" "$(seq 14)" | expect 3 "over 1,000,000 memory states"
  pool "bag ban 1 soft" "1000000000 1" | expect 3 "over 1,000,000 memory states"
}

each_modifier_gets_a_verdict() {
  for rule in "weighted ban" "bag ban" "bag seam"; do
    for modifiers in "by clip" "soft" "by clip soft"; do
      pool "$rule 3 $modifiers" "$(yes 1 | head -n 12)" "$pairs
target 1% within 3" | expect 0 "Target: "
    done
  done

  pool "weighted ban 3 by clip" "1 1 1 1 1 1" "$pairs
target 0% within 3" | expect 0 "Missed: 40.00% do."
  pool "weighted ban 1000000000 soft" "1 2 3" "target 0% within 5" | expect 0 "Add 3 recordings"
}

plain_bags_get_their_advice() {
  # A plain bag of n repeats at once with a chance of 1 in n squared.
  pool bag "1 1 1" "target 0.01% within 1" | expect 0 "Add 97 recordings"
  pool bag "100 100 100 100" "target 5% within 2" | expect_soon 0 "Add 36 recordings"
  pool bag "50 30 20" "target 2% within 3" | expect_soon 0 "Add 142 recordings"
}

seams_get_their_advice() {
  gravel="3 3 3 2 2 2 2 1 1 1"
  alike="alike c1 c2
alike c4 c5"
  pool "bag seam 3" "$gravel" "$alike
target 5% within 4" | expect_soon 0 "Add 43 recordings"
  pool "bag seam 3" "$gravel" "$alike
target 2% within 4" | expect_soon 0 "Add 81 recordings"
  pool "bag seam 3 by clip soft" "$gravel" "$alike
target 2% within 4" | expect_soon 0 "Add 81 recordings"
}

# These are the heaviest recordings, as many as are tried by default, and the longest `within`.
the_largest_searches_give_up() {
  for rule in "bag" "bag seam 2"; do
    pool "$rule" "1 1 1" "target 0.1% within 10 adding weight 1000000000" |
      expect_soon 3 "up to 1,000 recordings of weight 1000000000 won't do"
    pool "$rule" "1 1 1" "target 1% within 1000000000 adding weight 1000000000" |
      expect_soon 3 "it needs at least 1 recording of weight 1000000000"
  done
}

# These are the largest set that's solved by default, the next, and the largest that's read.
sets_stop_at_max_added() {
  sets="target 5% within 1 in sets of"
  pool bag "1 1" "$sets 1000" | expect 0 "add 1,000 recordings (1 set), and <0.01% will."
  pool bag "1 1" "$sets 1001" | expect 3 "that's 1,001 recordings. Raise --max-added."
  pool bag "1 1" "$sets 1000000000" | expect 3 "that's 1,000,000,000 recordings. Raise --max-added."
}

# These searches would take years.
findings_come_before_the_search() {
  pool weighted "1 1" "target 0.000001% within 1" | expect_before_search "over 8"
  pool "weighted ban 1000000000" "1 1" "target 1% within 1" | expect_before_search "REJECTED"
}

lost_output_is_reported() {
  [ -w /dev/full ] || return 0
  code=0
  pool bag "1 1" | "$PROGRAM" > /dev/full 2> err || code=$?
  [ "$code" = 4 ]
  grep -q "the report is incomplete" err
}

large_pools_are_solved
large_pools_are_rejected
too_many_states_are_given_up_on
each_modifier_gets_a_verdict
plain_bags_get_their_advice
seams_get_their_advice
the_largest_searches_give_up
sets_stop_at_max_added
findings_come_before_the_search
lost_output_is_reported
