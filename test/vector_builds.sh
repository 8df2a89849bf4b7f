#!/bin/sh
set -e

# Ordinary tests run vector code a lane at a time, so only an optimized build tries the real
# instructions. The second build takes the AVX2 path even on a processor that has AVX-512.
built=$(mktemp -d)
trap 'rm -r "$built"' EXIT

stet build test/full_size.stet -o "$built/widest"
"$built/widest"

stet build test/full_size.stet --no-avx512 -o "$built/avx2"
"$built/avx2"

# These also split short lists among the cores, which Fleet.new never does.
stet test src/fleet.stet --optimized
