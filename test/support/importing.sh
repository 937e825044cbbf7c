# Makes a project that has added the package. Source it from the package's top.
#
# An importer's release proves the package's `must not panic` again, with any of its claims that the
# importer relies on. So it can fail where `stet prove` passes here.
set -eu

package=$PWD
work=$(mktemp -d)
trap 'rm -rf "$work"' EXIT

cd "$work"
stet new importer tool empty
cd importer
stet add "$package" local/rankbounds

# Reads a program from standard input. Each line that prints has its output in a comment.
release_and_run() {
  cat > src/main.stet
  sed -n 's|.*Console\.print(.*)  // ||p' src/main.stet > "$work/expected"
  test -s "$work/expected"
  stet release
  out/main > "$work/printed"
  diff "$work/expected" "$work/printed"
}

# Releases a program that claims that no best rank is worse than its worst. The arguments are a type
# of score, a low bound, a high bound, and what to add to the call of `rank`.
release_range_claim() {
  release_and_run <<END
import local/rankbounds { Item, rank, Ranking }

fn ranked(items: [Item<Int, $1>]) -> Ranking<Int> {
  claim if succeeds {
    every it in result.standings { it.best <= it.worst }
  }

  rank(items, places: 1${4-})
}

fn main() {
  items: List<Item<Int, $1>> = [Item { id: 1, low: $2, high: $3 }]
  Console.print("{ranked(items).standings.size}")  // 1
}
END
}
