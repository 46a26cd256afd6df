#!/bin/sh
# Runs README.md's first program in a new project, and compares what it prints with what's shown.
set -eu

package=$PWD
folder=$(mktemp -d)
trap 'rm -rf "$folder"' EXIT

first_block() {
  awk -v start="\`\`\`$1" 'inside && $0 == "```" { exit } inside; $0 == start { inside = 1 }' \
    "$package/README.md"
}

cd "$folder"
stet new files tool empty
cd files
stet add "$package" local/machines
first_block stet > src/main.stet
stet run > "$folder/printed"
first_block text | diff - "$folder/printed"
