#!/bin/sh
# Runs the built program, $PROGRAM, on real files. It starts in an empty folder.
set -eu

mkdir -p works/inbox
cat > works/catalog.json <<'END'
{
  "suppliers": {"acme": {"free_shipping": 100}},
  "parts": {"bolt": {"safety_stock": 10, "sources": [
    {"supplier": "acme", "pack": 10, "pack_price": 5, "lead_days": 5}
  ]}}
}
END

echo '{"id":"1","type":"recount","part":"bolt","quantity":3}' > works/inbox/a.jsonl
"$PROGRAM" once works > out
grep -q 'ordered: RO-000001 from acme, 1 line for 5.00 (urgent)' out
grep -q '"quantity": 10' works/outbox/RO-000001.json

# Waits up to 20 seconds for a line of the worker's output.
wait_for() {
  for _ in $(seq 200); do
    if grep -qF -- "$1" out; then return; fi
    sleep 0.1
  done
  echo "expected '$1', but got: $(cat out)"
  exit 1
}

# The worker hears from a pipe and from the inbox, and stops cleanly on a signal.
mkfifo pipe
"$PROGRAM" run works --stdin < pipe > out &
worker=$!
trap 'kill $worker 2> /dev/null || true' EXIT
exec 3> pipe

echo '{"id":"2","type":"withdrawal","part":"bolt","quantity":4}' >&3
wait_for 'ordered: RO-000002'

echo '{"id":"3","type":"refuse","part":"bolt","order":"RO-000002"}' > works/inbox/b.tmp
mv works/inbox/b.tmp works/inbox/b.jsonl
wait_for 'no source: 1 of bolt'

kill -TERM $worker
wait $worker

# A worker stops when its folder is replaced by a copy, or its link is pointed at one.
ln -s works link
for path in works link; do
  echo '{"id":"'$path'","type":"delivery","part":"bolt","quantity":1}' > works/inbox/c.jsonl
  timeout 60 "$PROGRAM" run $path > out 2>&1 &
  worker=$!
  wait_for "up to $path"
  while [ -e works/state/working/c.jsonl ]; do sleep 0.1; kill -0 $worker; done

  cp -R works copy
  if [ $path = works ]; then mv works old; mv copy works; else ln -sfn copy link; fi
  "$PROGRAM" once $path
  code=0
  wait $worker || code=$?
  [ $code = 1 ]
  grep -q 'the folder was moved or replaced' out
done
