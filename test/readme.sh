#!/bin/sh
# Runs each of README.md's examples in a project of its own, and checks what it prints.

. test/support/project.sh

# Prints one of README.md's blocks. Takes its kind, and its number among those of that kind.
block() {
  awk -v fence="\`\`\`$1" -v wanted="$2" '
    /^```/ { is_inside = $0 == fence && ++seen == wanted; next }
    is_inside
  ' "$package/README.md"
}

for number in 1 2; do
  block stet $number > src/main.stet
  stet run > printed.txt
  block text $number | diff - printed.txt
done

{ block stet 1; echo; block 'stet fragment' 1; } > src/main.stet
stet check
