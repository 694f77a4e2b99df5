#!/bin/sh
# Prints a made-up day in the life of a server, to try logcut on.
set -e

awk '
function say(text) {
  seconds += 0.5
  printf "%02d:%02d:%02d %s\n", seconds / 3600, seconds / 60 % 60, seconds % 60, text
}

function serve(requests, i) {
  for (i = 0; i < requests; i++) {
    say("GET /orders/" ++order)
    say("200 in " (order * 7 % 40 + 2) " ms")
  }
}

BEGIN {
  say("listening on port 8443")
  serve(40000)
  say("rotating the journal")
  say("ERROR 28 no space left for journal.2")
  serve(9000)
  say("database closed the connection")
  for (attempt = 1; attempt <= 5000; attempt++) {
    say("reconnecting, attempt " attempt)
    say("ERROR 111 connection refused")
  }
  say("connected")
  serve(20000)
}'
