#!/bin/sh
# Checks the limit on the stack that README.md gives. A C library's header says what it needs.
set -eu

limit=24576
stet build tests/stack.stet --lib c -o tmp/stack
needed=$(sed -n 's/^#define stack_stet_own_stack //p' tmp/stack/stack.h)
echo "The deepest call takes $needed bytes of stack, and the limit is $limit."
[ "$needed" -le "$limit" ]
