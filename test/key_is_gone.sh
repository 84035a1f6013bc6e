#!/bin/sh
# Releases programs whose keys are sized integers, and which claim that a key has left the map.
#
# It takes the types of key to try, which slow/key_is_gone_for_each_size.sh varies.
. test/support/release.sh

for key in ${*:-u32 i8}; do
  write_change_program "$key" 'map.merge(a, b, (_, _) => 1)' 'if succeeds { not map.has_key(b) }'
  echo '1-3 1' | expect_release_prints

  write_change_program "$key" 'map.remove_key(a)' 'not map.has_key(a)'
  echo '2-3 7' | expect_release_prints
done
