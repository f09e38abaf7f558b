#!/bin/sh
# A million loads and 100,000 surveys, which take about a minute. After building, run it from the
# project's top, with DATABASE_URL naming an empty database.
set -e
DAYS=200 PROGRAM=${PROGRAM:-tmp/main} PORT=${PORT:-8080} exec test/full_site.py
