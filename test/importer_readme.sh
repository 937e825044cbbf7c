#!/bin/sh
# Releases and runs every example in README.md.
. test/support/importing.sh

# This stops the script if there are none.
examples=$(grep -c '^```stet' "$package/README.md")

for wanted in $(seq "$examples"); do
  awk -v wanted="$wanted" '/^```/ { inside = /^```stet/ && ++seen == wanted; next } inside' \
    "$package/README.md" | release_and_run
done
