#!/bin/sh
set -eu

stet build tests/trees/large_scopes.stet -o tmp/large_scopes
tmp/large_scopes
