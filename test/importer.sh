#!/bin/sh
# Adds the package to a new project, as a user would, and runs the README's example there. Adding it
# proves its claims again without proofs/found/, so a proof that needs a long search fails here.
set -e
package=$PWD
work=$(mktemp -d)
trap 'rm -rf "$work"' EXIT

# Prints the README's block of code in this language.
example() {
  sed -n "/^\`\`\`$1\$/,/^\`\`\`\$/p" "$package/README.md" | sed '1d;$d'
}

mkdir "$work/app"
cd "$work/app"
stet new . tool empty
stet add "$package" local/wordofmouth > "$work/added" 2>&1 || { cat "$work/added"; exit 1; }
if grep -E 'unproved|panic|terminate' "$work/added"; then exit 1; fi

example stet > src/main.stet
example text > "$work/expected"
stet run src/main.stet > "$work/printed"
diff "$work/expected" "$work/printed"
