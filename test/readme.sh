#!/bin/sh
# Runs the example in README.md, and checks that it prints what the page says it does.
set -eu

block() { sed -n "/^\`\`\`$1\$/,/^\`\`\`\$/p" README.md | sed '1d; $d'; }

mkdir -p tmp/readme
trap 'rm -r tmp/readme' EXIT

# Inside its own folder, the package goes by its plain name.
block stet | sed 's|plants/branches|branches|' > tmp/readme/main.stet
stet run tmp/readme/main.stet > tmp/readme/printed.txt
block text | diff - tmp/readme/printed.txt
