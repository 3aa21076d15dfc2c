# What the scripts share. It has no #! line, so that `stet test` doesn't run it as one of them.

# A caller redirects the command's standard error, so a failure is reported on this copy.
exec 3>&2

# Runs a command, and fails unless it exits with this code: expect_code CODE COMMAND...
expect_code() {
  expected=$1
  shift
  code=0
  "$@" 3>&- || code=$?
  test "$code" = "$expected" || { echo "$*: exit code $code, and not $expected" >&3; exit 1; }
}
