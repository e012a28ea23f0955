# The scripts in this folder share these.

complain() {
  echo "$1"
  exit 1
}

# Runs a command, and succeeds if its exit code says that output was lost.
expect_lost() {
  code=0
  "$@" || code=$?
  [ $code = 101 ]
}
