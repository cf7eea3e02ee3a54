#!/bin/sh
# Checks the built server on real sockets and files: what it saved is still there after a kill.
set -e
export DESIGNER_TOKENS=dee:dee-0123456789abcdef
export ENGINEER_TOKENS=eng:[REDACTED]
export MANAGER_TOKENS=max:[REDACTED]

start() {
  "$PROGRAM" >>server.log 2>&1 &
  server=$!
  curl -fs --retry 30 --retry-delay 1 --retry-all-errors -o /dev/null "$URL/healthz"
}

# put WHO PATH BODY
put() {
  curl -fsS -X PUT -H "Authorization: Bearer $1-0123456789abcdef" --json "$3" -o /dev/null "$URL$2"
}

trap 'kill "$server" 2>/dev/null || true' EXIT
start
put max /releases/ios/1 '{"supported": true, "customers": 5}'

kill -9 "$server"
wait "$server" || true
start
curl -fsS -H "Authorization: Bearer [REDACTED]" "$URL/releases" | grep -q '"customers":5'

# An empty If-Match, which a scene's client can't send, isn't taken for no condition.
put eng /components/Map '{"releases": {}}'
curl -sS -X DELETE -H "Authorization: Bearer [REDACTED]" -H 'If-Match;' "$URL/components/Map" |
  grep -q precondition_failed

kill "$server"
wait "$server"
