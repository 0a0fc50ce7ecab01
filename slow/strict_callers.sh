#!/bin/sh
# Releases programs that say `must not panic` or `must terminate`, each in a new project. Such a
# release proves the package's code again, without proofs/found/, so it can fail though the
# package's own proofs pass. Run this from the package's folder. It takes a few minutes.
set -eu

package=$PWD
scratch=$(mktemp -d)
trap 'rm -rf "$scratch"' EXIT
failures=0

# Takes a title, a `must` line, the release's cache and the body of main. Adding the package has to
# use another cache, since it leaves proofs there.
release() {
  project=$(mktemp -d "$scratch/projectXXXXXX")
  if (
    cd "$project" && export STET_CACHE="$scratch/used" &&
      stet new . tool empty && rm -f src/*.tests && stet add "$package" local/totals &&
      printf '%s\n\nimport local/totals { Tree }\n\nfn main() {\n%s\n}\n' "$2" "$4" > src/main.stet &&
      STET_CACHE="$3" stet release
  ) > "$scratch/log" 2>&1; then
    echo "released: $1, $2"
  else
    echo "REFUSED: $1, $2"
    cat "$scratch/log"
    failures=$((failures + 1))
  fi
}

# Releases a program under each line, with an empty cache and with one that the others have used.
check() {
  for must in "must not panic" "must terminate"; do
    release "$1, with an empty cache" "$must" "$(mktemp -d "$scratch/cacheXXXXXX")" "$2"
    release "$1, with a used cache" "$must" "$scratch/used" "$2"
  done
}

for call in "solve()" "audit()" "solve().filling_as_printed()"; do
  check "$call" "  tree = Tree.new(\"Town\", :exact(1))
  _ = tree.$call"
done

# This makes every call, and prints everything that can be printed.
every_call='  var tree = Tree.new("Town", :rounded(1200, 100, :half_up))
  root = tree.root()
  north = tree.add(root, "North", :exact(700))
  tree.set_entry(north, :at_least(600)) catch invalid { Console.print("{invalid}") }
  Console.print("{tree.name(north)} {tree.entry(north)} {tree.entry(north).range()}")
  Console.print("{tree.ids().size} {tree.children(root).size} {tree.parent(north) == root}")

  audit = tree.audit()
  Console.print("{audit} {audit.set_aside.size} {audit.solution.range(north)}")
  Console.print("{audit.filling_as_printed()[north]}")

  solution = tree.solve() catch contradiction {
    Console.print("{contradiction} {contradiction.nodes().size}")
    return
  }

  range = solution.range(north)
  Console.print("{range} {range.has(700)} {range.end(:high) == solution.known(north)}")
  Console.print("{solution.filling()[north]} {solution.filling_as_printed()[north]}")
  if solution.filling_at(north, :high) is some(filling) { Console.print("{filling[north]}") }
  if solution.explain(north, :high) is some(why) { Console.print("{why} {why.bound.side.opposite()}") }'
check "every call" "$every_call"

[ "$failures" -eq 0 ]
