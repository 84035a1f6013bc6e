#!/bin/sh
# Runs test/never_panics_on_any_call.sh with other types of keys and values, at a minute or two for
# each. Run it from the package's folder.
set -eu

while IFS='|' read -r key value; do
  echo "== $key keys and $value values"
  test/never_panics_on_any_call.sh "$key" "$value" < /dev/null
done <<'END'
Int|Int
u8|F64
u16|F64
u32|Int
u64|F64
i8|F64
i16|F32
i32|u8
i128|F64
Size|F64
Char|Duration
(u16, Text)|(F64, i8)
List<u8>|List<F64>
Stop|Stop
END
