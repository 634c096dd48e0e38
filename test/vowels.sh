#!/bin/sh
# A script in Stet is run unoptimized, with its vectors a lane at a time, so this one is built first.
set -e
stet build bench/vowels.stet -o tmp/vowels
tmp/vowels
