# The scripts beside this one share it.

# Runs the program, saves what it prints in the file out, and sets $ms to the time that it took.
timed() {
  start=$(date +%s%N)
  "$PROGRAM" "$@" > out
  ms=$((($(date +%s%N) - start) / 1000000))
  echo "$ms ms: $*"
}
