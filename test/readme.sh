#!/bin/sh
# Checks that README.md's first example prints the report that it shows. $PROGRAM is already built.
set -eu

# Prints README.md's block of code in the language $1.
block() {
  sed -n '/^```'"$1"'$/,/^```$/p' "$(dirname "$0")/../README.md" | grep -v '^```'
}

block sh | sed '/^stet build/d; s|^tmp/fibercuts|"$PROGRAM"|' > example.sh
sh example.sh > out 2>&1
block text > shown
diff shown out
