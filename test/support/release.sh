# For the scripts that try the package as a user would. Source this from the package's folder.
# It moves to a new program that has added the package, and removes that when the script ends.
set -eu

. test/support/programs.sh

package=$PWD
program=$(mktemp -d)
trap 'rm -rf "$program"' EXIT
cd "$program"

stet new . tool empty
stet add "$package" local/pairmap

# Releases src/main.stet, which has to print just what's on standard input.
expect_release_prints() {
  stet release < /dev/null
  out/main > printed < /dev/null
  diff - printed
}

# The release has to fail for the claim on this line of src/main.stet, and for nothing else.
expect_release_refuses() {
  if stet release > report 2>&1 < /dev/null; then
    echo "the false claim at line $1 was released"
    return 1
  fi

  cat report
  tail -n 1 report | grep "^release: FAILED: the claim at src/main.stet:$1 "
}
