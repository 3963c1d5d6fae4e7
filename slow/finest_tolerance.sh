#!/bin/sh
# Checks the largest tables, of about two million entries in all, which takes a few minutes.
# Set PROGRAM to the built program's absolute path.
set -e
project=$(cd "$(dirname "$0")/.." && pwd)
scratch=$(mktemp -d)
trap 'rm -rf "$scratch"' EXIT
cd "$scratch"
"$project/test/saved_tables.py" 3.2e-9
