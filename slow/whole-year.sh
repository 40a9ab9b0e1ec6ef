#!/bin/sh
# Voids, mails and resends envelopes that have a whole year's lines. Run it from the project's top.
set -e
stet build
data=$(mktemp -d)
trap 'rm -rf "$data"' EXIT
unset DATABASE_URL
DATA=$data PORT=${PORT:-18080} PROGRAM=tmp/main PYTHONPATH=test kit/bin/with-database python3 slow/whole_year.py
