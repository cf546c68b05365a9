#!/bin/sh
# Runs README.md's example, which has to print what README.md says that it does.
set -eu

mkdir -p tmp
folder=$(mktemp -d tmp/readme.XXXXXX)
trap 'rm -rf "$folder"' EXIT

# Prints the README's block of code in this language.
block() { sed -n "/^\`\`\`$1\$/,/^\`\`\`\$/p" README.md | sed '1d;$d'; }

# Inside the package, it's imported without a scope.
block stet | sed 's|^import you/gaze|import gaze|' > "$folder/main.stet"
block text > "$folder/expected"
test -s "$folder/expected"

stet run "$folder/main.stet" > "$folder/printed"
diff "$folder/expected" "$folder/printed"
