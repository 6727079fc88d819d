#!/bin/sh
# Times the package as JavaScript, where some string operations cost far more than they do natively.
set -eu

stet run test/books.stet --js
stet run test/large.stet --js -- 100000
