#!/bin/sh
# Adds the package to a new project, as a user would, and runs the README's examples there. Adding
# it proves its claims again without proofs/found/, so a proof that needs a long search fails here.
set -e
package=$PWD
work=$(mktemp -d)
trap 'rm -rf "$work"' EXIT

# Prints the README's blocks of code in this language.
examples() {
  sed -n "/^\`\`\`$1\$/,/^\`\`\`\$/p" "$package/README.md" | grep -v '^```'
}

mkdir "$work/app"
cd "$work/app"
stet new . tool empty
stet add "$package" local/wordofmouth > "$work/added" 2>&1 || { cat "$work/added"; exit 1; }
if grep -E 'unproved|panic|terminate' "$work/added"; then exit 1; fi

# The first example is a whole program, and the others go at the end of its main.
examples stet | awk '
  is_later { print "  " $0; next }
  $0 == "}" { is_later = 1; next }
  { print }
  END { print "}" }
' > src/main.stet
examples text > "$work/expected"
stet run src/main.stet > "$work/printed"
diff "$work/expected" "$work/printed"
