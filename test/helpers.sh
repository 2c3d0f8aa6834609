# What the scripts in this folder share. It has no #! line, so it isn't run as a test.

# Takes a count and some steps with semicolons between them, and prints the steps that many times.
repeat() { yes "$2" | head -n "$1" | tr ';' '\n'; }

# Takes a label for messages and then the program's arguments, and leaves what it prints in the file
# out. No run takes over a few seconds, so the limit leaves room for a much slower machine.
expect_quick_agreement() {
  label=$1
  shift
  timeout 30 "$PROGRAM" "$@" > out || { echo "$label: failed or took too long"; exit 1; }
  grep -q 'the replicas agree' out || { echo "$label: the replicas differ"; exit 1; }
}
