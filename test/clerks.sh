# Starts runs side by side, kills them and waits for them. The other scripts read this with `.`

pids=

# start COMMAND... starts a command in the background.
start() {
  "$@" &
  pids="$pids $!"
}

# finish CODE... waits for all that were started. Each has to exit with one of the codes.
finish() {
  for pid in $pids; do
    code=0
    wait "$pid" 2> /dev/null || code=$?
    case " $* " in
      *" $code "*) ;;
      *) echo "a run exited with $code, and not one of: $*"; exit 1 ;;
    esac
  done
  pids=
}

# kill_after SECONDS CODE... kills all that were started. The codes are for any that finish first.
kill_after() {
  sleep "$1"
  shift
  kill -9 $pids 2> /dev/null || true
  finish 137 "$@"
}
