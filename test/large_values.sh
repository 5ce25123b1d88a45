#!/bin/sh
set -eu

stet build tests/large_values.stet -o tmp/large_values
tmp/large_values
