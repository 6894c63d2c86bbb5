#!/bin/sh
# Runs README.md's example against the built broker.
set -e
examples=$(dirname "$0")/../examples
"$PROGRAM" --listen "127.0.0.1:$PORT" --levels "$examples/levels.json" > broker.out &
broker=$!
trap 'kill $broker' EXIT
until grep -q listening broker.out; do
  kill -0 $broker
  sleep 0.1
done

python3 "$examples/runner.py" "$PORT" ann 100 8 > ann.out &
ann=$!
python3 "$examples/runner.py" "$PORT" bob 110 4 > bob.out
wait $ann

printf 'ann: bob fades in\nann: bob fades out: left the level\nbob: ann fades in\n' > expected.out
cat ann.out bob.out | sed 's/ at x = [0-9]*$//' | diff expected.out -
