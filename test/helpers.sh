# What the scripts in test/ and slow/ share. Each helper leaves what $PROGRAM printed in `report`.

# expect_exit CODE ARGUMENT...
expect_exit() {
  expected=$1
  shift
  code=0
  "$PROGRAM" "$@" > report || code=$?
  [ "$code" -eq "$expected" ]
}

# expect_refusal LINE ARGUMENT...
# LINE is a pattern for the start of one of the refusal's lines.
expect_refusal() {
  line=$1
  shift
  expect_exit 1 "$@"
  grep -q "^$line" report
}

# expect_least_capacity LEAST SCORE OPTION...
# The refusal has to name that capacity, and the score has to get a plan with it.
expect_least_capacity() {
  least=$1
  score=$2
  shift 2
  holds=$(awk '$1 == "capacity" { print $2 }' "$score")
  expect_refusal "It has a plan with capacity $least, but each chute holds $holds.\$" plan "$score" "$@"
  sed "s/^capacity .*/capacity $least/" "$score" > deeper
  expect_exit 0 plan deeper "$@"
}
