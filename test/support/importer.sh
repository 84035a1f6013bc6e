# For the scripts that try the package as a user would. Source this from the package's folder.
# It moves to a new program that has added the package, and removes that when the script ends.
set -eu

package=$PWD
program=$(mktemp -d)
trap 'rm -rf "$program"' EXIT
cd "$program"

stet new . tool empty
stet add "$package" local/pairmap

# Releases src/main.stet, which has to print just what's on standard input.
expect_release_prints() {
  stet release < /dev/null
  out/main > printed < /dev/null
  diff - printed
}
