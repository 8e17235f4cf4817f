#!/bin/sh
# Checks that the example in README.md prints what it says.
set -e
project=$(dirname "$0")/..

timeout 60 python3 -m http.server "$PORT" --bind 127.0.0.1 -d "$project/demo" > server.log 2>&1 &
server=$!
trap 'kill "$server"' EXIT
until python3 -c "import socket; socket.create_connection(('127.0.0.1', $PORT))" 2> /dev/null; do
  kill -0 "$server"
  sleep 0.1
done

arguments=$(sed -n 's|^    tmp/main ||p' "$project/README.md")
ROOMS_URL=$URL/rooms ENROLLMENTS_URL=$URL/enrollments "$PROGRAM" $arguments > printed
sed -n '/^It prints:/,/^[A-Z]/s/^    //p' "$project/README.md" > expected
grep . printed | diff expected -

# With extra adults, each center's answer is the same but for some lines at its end.
ROOMS_URL=$URL/rooms ENROLLMENTS_URL=$URL/enrollments "$PROGRAM" $arguments --extra-adults 1 > aided
{
  sed '/^$/,$d' printed
  echo '  Extra adults open no sooner start.'
  sed -n '/^$/,$p' printed
  echo '  With extra adults:'
  echo '    Mon Wed Fri  from Mon 2027-01-11 to 2030-09-30, starting in little'
  echo '      little: Fri +1 from 2027-06-11 to 2027-08-27'
} | diff - aided

# Only the offer on the weekdays asked for gets visits.
ROOMS_URL=$URL/rooms ENROLLMENTS_URL=$URL/enrollments "$PROGRAM" $arguments --within 2 --visits 1 > visited
{
  sed 2q printed
  echo '    Visits: Tue 2027-11-02'
  sed '1,2d; /^$/,$d' printed
} | diff - visited
