#!/bin/sh
# Runs the built program, $PROGRAM, on real files. It starts in an empty folder.
set -eu

mkdir -p works/inbox
cat > works/catalog.json <<'END'
{
  "suppliers": {"acme": {"free_shipping": 100}},
  "parts": {"bolt": {"safety_stock": 10, "sources": [
    {"supplier": "acme", "pack": 10, "pack_price": 5, "lead_days": 5}
  ]}}
}
END

echo '{"id":"1","type":"recount","part":"bolt","quantity":3}' > works/inbox/a.jsonl
"$PROGRAM" once works > out
grep -q 'ordered: RO-000001 from acme, 1 line for 5.00 (urgent)' out
grep -q '"quantity": 10' works/outbox/RO-000001.json
