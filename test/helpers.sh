# What the scripts share. Each one runs the built program, $PROGRAM, in an empty folder.

# Runs the command after the first word, which is the exit code that it should have.
exits_with() {
  expected=$1
  shift
  code=0
  "$@" || code=$?
  test "$code" = "$expected"
}
