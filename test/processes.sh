#!/bin/sh
# Checks that a timeout, a delete and SIGTERM each end a real run, and all that it started, and that
# a run which ends badly isn't taken for a copy.
set -e

# It ignores SIGTERM, and so does the process that it starts.
cat > stubborn <<'END'
#!/bin/sh
trap '' TERM
echo partial > "$2"
sleep 100 &
echo $! > pid
wait
END
chmod +x stubborn
mkdir in

options='work --originals in --out out --resizer ./stubborn --memory 1G --size a=fit:9x9'
add='{"do":"add","upload":"x","width":10,"height":10}'

wait_for_run() {
  for _ in $(seq 300); do
    if [ -s pid ]; then return; fi
    sleep 0.1
  done
  echo "the resizer didn't start" >&2
  exit 1
}

expect_stopped_with() {
  [ "$(cat answers)" = "$1" ] || { echo "expected '$1', but got: $(cat answers)"; exit 1; }
  if kill -0 "$(cat pid)" 2> /dev/null; then echo "a process is left"; exit 1; fi
  [ -z "$(ls -A out)" ] || { echo "files are left: $(ls -AR out)"; exit 1; }
  rm pid
}

echo "$add" | "$PROGRAM" $options --timeout 2s > answers
expect_stopped_with '{"event":"failed","upload":"x","reason":"a: the resizer took too long"}'

{ echo "$add"; wait_for_run; echo '{"do":"delete","upload":"x"}'; } |
  timeout 50 "$PROGRAM" $options > answers
expect_stopped_with '{"event":"deleted","upload":"x"}'

echo "$add" > requests
"$PROGRAM" $options < requests > answers &
wait_for_run
kill $!
code=0
wait $! || code=$?
[ "$code" = 143 ]
expect_stopped_with ''

# These write a copy, and then leave a process behind or are killed.
printf '#!/bin/sh\necho partial > "$2"\nsleep 100 &\necho $! > pid\n' > careless
printf '#!/bin/sh\necho partial > "$2"\necho $$ > pid\nkill -9 $$\n' > killed
chmod +x careless killed
options='work --originals in --out out --memory 1G --size a=fit:9x9'

"$PROGRAM" $options --resizer ./careless < requests > answers
expect_stopped_with '{"event":"failed","upload":"x","reason":"a: the resizer left a process running"}'

"$PROGRAM" $options --resizer ./killed < requests > answers
expect_stopped_with '{"event":"failed","upload":"x","reason":"a: the resizer was killed by signal 9"}'

# Its copy is only a link to a file among the drafts, which would lead nowhere once they're moved.
cat > linking <<'END'
#!/bin/sh
echo whole > "$2.cached"
ln -s "$PWD/$2.cached" "$2"
echo $$ > pid
END
chmod +x linking

"$PROGRAM" $options --resizer ./linking < requests > answers
expect_stopped_with '{"event":"failed","upload":"x","reason":"a is missing or empty"}'
