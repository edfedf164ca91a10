# The scripts share this helper. It has no #! line, so it isn't run as one of them.
#
#   refuses CODE MESSAGE ARGUMENT...
#
# Ends the script unless the program exits with CODE and says MESSAGE, within two seconds of CPU
# time. Standard input and output are the caller's, since some refusals are about them.
refuses() {
  expected_code=$1 message=$2
  shift 2
  code=0
  (ulimit -t 2; "$PROGRAM" "$@" 2> err) || code=$?
  if [ $code != "$expected_code" ] || ! grep -qF "$message" err; then
    echo "$* exited with $code, and said: $(cat err)" >&2
    exit 1
  fi
}
