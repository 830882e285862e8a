#!/bin/sh
# Opens four links together in each of 15 tries. Run it from the project's top.
set -e
stet build
SITE=site/tmp/site TRIES=15 test/links.py
