# For the scripts in test/ and slow/, which run in the package's folder.
folder=$(mktemp -d)
failures=0
trap 'status=$?; rm -r "$folder"; exit $((status || failures))' EXIT
stet build bench/memory.stet -o "$folder/memory" || exit 1

# Ends a run at 4 GB, so that one that has already failed doesn't fill the machine.
watched() {
  "$folder/memory" "$@" &
  pid=$!
  while kilobytes=$(ps -o rss= -p $pid) && [ $kilobytes -gt 0 ]; do
    if [ $kilobytes -gt 4000000 ]; then kill $pid; fi
    sleep 0.02
  done
  wait $pid
}

# check OUTCOME LOAD...: the load stays within its memory, and its outcome matches the pattern.
check() {
  wanted=$1
  shift
  if ! outcome=$(watched "$@") || ! echo "$outcome" | grep -Eqx "$wanted"; then
    echo "FAILED: $*: ${outcome:-no outcome}"
    failures=$((failures + 1))
  fi
}

# quickly OUTCOME LOAD...: as check, but it also has to take under ten seconds of processor time.
quickly() {
  (
    failures=0
    ulimit -t 10
    check "$@"
    exit $failures
  ) || failures=$((failures + 1))
}
