#!/bin/sh
# Resumes a download from the built server with curl, in the way that README.md shows.
set -eu
fail() { echo "$1" >&2; exit 1; }
command -v curl > /dev/null || { echo "curl isn't installed" > "$SKIP_FILE"; exit 0; }

ADMIN_NAME=root ADMIN_PASSWORD='a long password' "$PROGRAM" > /dev/null &
server=$!
trap 'kill $server; wait' EXIT
curl -fs --retry 60 --retry-delay 1 --retry-connrefused -o /dev/null "$URL/healthz"

field() { grep -o "\"$1\":\"[^\"]*" | head -1 | cut -d'"' -f4; }
token=$(curl -fsS "$URL/login" --json '{"name":"root","password":"a long password"}' | field token)
api() { curl -fsS -H "Authorization: Bearer $token" "$@"; }
api "$URL/plates" --json '{"name":"P1","rows":8,"columns":12}' > /dev/null
seq 200000 | head -c 1048576 > reads
markers=$(seq -s, -f 'm%g:AA' 20)
api -X POST -T reads "$URL/files?plate=P1&well=A1&sample=Col&markers=$markers" > upload.json
content="$URL/files/$(field id < upload.json)/content"

api "$URL/users" --json '{"name":"rita","password":"rita password","role":"researcher"}' > /dev/null
token=$(curl -fsS "$URL/login" --json '{"name":"rita","password":"rita password"}' | field token)
api --etag-save tag -o whole "$content"
head -c 1000 whole > part

status=0
api -C - -o part "$content" 2> /dev/null || status=$?
[ $status = 33 ] || fail "curl -C - alone ended with $status, and not with error 33"
[ "$(wc -c < part)" = 1000 ] || fail "curl -C - alone changed the file"

api -C - -H "If-Range: $(cat tag)" -o part "$content"
echo "$(field sha256 < upload.json)  part" | sha256sum -c --quiet
