# Makes a project that has added the package. Source it from the package's top.
set -eu

package=$PWD
work=$(mktemp -d)
trap 'rm -rf "$work"' EXIT

cd "$work"
stet new importer tool empty
cd importer
stet add "$package" local/rankbounds

# Reads a program from standard input. Each line that prints has its output in a comment.
release_and_run() {
  cat > src/main.stet
  sed -n 's|.*Console\.print(.*)  // ||p' src/main.stet > "$work/expected"
  test -s "$work/expected"
  stet release
  out/main > "$work/printed"
  diff "$work/expected" "$work/printed"
}
