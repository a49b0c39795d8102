#!/bin/sh
# The largest film again, with names of 200 letters, and takes that disagree about almost everything.
exec "$(dirname "$0")/../test/largest_film.py" 5G 200 0.5
