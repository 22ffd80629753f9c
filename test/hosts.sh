#!/bin/sh
# Builds the library for C, and runs the C tests and the demo. It runs in the package's folder.
set -eu

# Only a release checks the claims against callbacks that are written in C.
stet release keytone.stet --lib c -o dist/c
for program in tests scrub dial; do
  cc -O2 -Wall -Wextra -Werror -iquote dist/c "hosts/c/$program.c" dist/c/keytone_rt.c \
    dist/c/libkeytone.a -pthread -lm -o "dist/$program"
done

dist/tests

# The library is safe on an audio thread: it brings no allocator into its caller.
nm -u dist/scrub > dist/imports.txt
if grep -E 'alloc|memalign|mmap' dist/imports.txt; then exit 1; fi

# Two numbers give their own digits and the same recording, which is as long as the call.
dist/dial '4111#' > dist/call.raw
[ "$(dist/scrub 8000 dist/first.raw < dist/call.raw | cut -c1 | tr -d '\n')" = '4111#' ]
[ "$(dist/dial '907*D' | dist/scrub 8000 dist/second.raw | cut -c1 | tr -d '\n')" = '907*D' ]
cmp dist/first.raw dist/second.raw
[ "$(wc -c < dist/first.raw)" = "$(wc -c < dist/call.raw)" ]

if dist/scrub 44100 dist/refused.raw < dist/call.raw 2> dist/error.txt; then exit 1; fi
grep -q 'the rate must be' dist/error.txt

if printf abc | dist/scrub 8000 dist/refused.raw 2> dist/error.txt; then exit 1; fi
grep -q 'middle of a sample' dist/error.txt

# An entry opens at its time, even inside a packet, and the recording is silent from there.
dist/dial '742#9' > dist/call.raw
dist/scrub 8000 dist/private.raw 255 16 5000 < dist/call.raw > dist/printed.txt
diff - dist/printed.txt << 'END'
7 at 0.130 s
entry "42" from 0.255 to 0.730 s: hash
9 at 0.930 s
END
dist/scrub 8000 dist/plain.raw < dist/call.raw > dist/printed.txt
{ head -c 4080 dist/plain.raw; head -c 11920 /dev/zero; } | cmp - dist/private.raw

expect_refusal() {
  message=$1
  shift
  if dist/scrub 8000 dist/refused.raw "$@" < dist/call.raw > dist/error.txt 2>&1; then exit 1; fi
  grep -q "$message" dist/error.txt
}

expect_refusal '1 to 32 digits' 0 33 5000
expect_refusal 'wait must be' 0 4 999
expect_refusal 'time must be' soon 4 5000
expect_refusal 'ends before' 1001 4 5000
