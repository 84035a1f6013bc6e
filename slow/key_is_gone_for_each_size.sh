#!/bin/sh
# Runs test/key_is_gone.sh for whole-number keys of every size. Run it from the package's folder.
set -eu

test/key_is_gone.sh u8 u16 u32 u64 i8 i16 i32 i128 Int Size
