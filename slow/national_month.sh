#!/bin/sh
# A national month: 300,000 statements in 15 GB, and a head agent with 30,000 outlets.
# Usage: PROGRAM=/path/to/server PORT=8099 slow/national_month.sh
set -e
script=$(cd "$(dirname "$0")/../test" && pwd)/large_month.py
folder=$(mktemp -d)
trap 'rm -rf "$folder"' EXIT
cd "$folder"
"$script" 300000 10 30000
