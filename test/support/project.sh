# Moves a script to a project of its own, which adds this package without trusting it.

set -e
package=$PWD
project=$(mktemp -d)
trap 'rm -rf "$project"' EXIT
cd "$project"
stet new . tool empty
stet add "$package" local/sortedread

parts='data Part { name: Text, shelf: u8, stock: Int }

const parts: List<Part> = [
  Part { name: "washer", shelf: 2, stock: 40 },
  Part { name: "bolt", shelf: 3, stock: 7 },
  Part { name: "nut", shelf: 2, stock: 20 },
]'

# Releases the program that's on standard input, and checks the lines that it prints, which are
# given joined by spaces.
expect_release() {
  cat > src/main.stet
  stet release > release.log 2>&1 || { cat src/main.stet release.log; exit 1; }
  out/main > printed.txt
  printed=$(paste -s -d ' ' printed.txt)
  [ "$printed" = "$1" ] || { cat src/main.stet; echo "It printed '$printed', not '$1'."; exit 1; }
}
