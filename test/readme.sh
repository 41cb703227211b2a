#!/bin/bash
# Runs the example in README.md as it's shown there, but on this script's port and build.
set -eu
if ! curl --help all 2> /dev/null | grep -q -- --json; then
  echo "the example needs curl 7.82 or later" > "$SKIP_FILE"
  exit 0
fi

sed -n '/^### From a report to a block/,/^### A lost/s/^    //p' "$(dirname "$0")/../README.md" \
  | sed "s/:8080/:$PORT/" > example.sh

# Its first command starts the service.
TMPDIR=$PWD bash -c "$(head -1 example.sh | sed 's|tmp/main|exec "$PROGRAM"|')" &
service=$!
trap 'kill $service; wait $service' EXIT
curl -s --retry 30 --retry-delay 1 --retry-connrefused "$URL/healthz"

tail -n +2 example.sh | bash -eu | tee replies
if grep -q '"error"' replies; then exit 1; fi
tail -2 replies | head -1 | grep -q '"status":"blocked"'
tail -1 replies | grep -q '"name":"shop.example","path":"/login"},"status":"required"'
