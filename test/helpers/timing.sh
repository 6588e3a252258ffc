# Runs $PROGRAM with the arguments after $1, and ends the script if it fails or takes over $1
# seconds. The limit is on processor time, so that a busy machine doesn't fail the test.
run_within() {
  seconds=$1
  shift
  (ulimit -t "$seconds"; exec "$PROGRAM" "$@") || {
    echo "the program failed, or took over $seconds s, with: $*" >&2
    exit 1
  }
}
