# What the scripts share. It has no #! line, so it isn't run as a test.

# Runs a shell command in which `narrow` is the built program, saves what it prints in the files out
# and err, and checks its exit code.
expect_exit() {
  code=0
  sh -c "narrow() { \"\$PROGRAM\" \"\$@\"; }; $2" > out 2> err || code=$?
  [ $code -eq "$1" ] || { echo "$2: expected exit code $1, but got $code: $(cat err)"; exit 1; }
}

expect_text() {
  grep -qF -- "$2" "$1" || { echo "expected '$2' in $1, but got: $(cat "$1")"; exit 1; }
}
