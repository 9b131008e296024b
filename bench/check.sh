# For the scripts in test/ and slow/, which run in the package's folder.
folder=$(mktemp -d)
failures=0
trap 'status=$?; rm -r "$folder"; exit $((status || failures))' EXIT
stet build bench/memory.stet -o "$folder/memory" || exit 1

# check OUTCOME LOAD...: the load stays within its memory, and its outcome matches the pattern.
check() {
  wanted=$1
  shift
  if ! outcome=$("$folder/memory" "$@") || ! echo "$outcome" | grep -Eqx "$wanted"; then
    echo "FAILED: $*: ${outcome:-no outcome}"
    failures=$((failures + 1))
  fi
}
