#!/bin/sh
# Asking for help ends the program at once, so no test in src/ can read it.
set -e
"$PROGRAM" --help > help.txt
grep -e '--window FRAMES' help.txt
