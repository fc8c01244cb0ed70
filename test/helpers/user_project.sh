# Moves to a new project that has only what `stet add` gives it, which leaves out proofs/found/.
package=$PWD
programs=$package/fixtures/user
scratch=$(mktemp -d)
trap 'rm -rf "$scratch"' EXIT
stet new "$scratch/user" tool empty
cd "$scratch/user"
stet add "$package" test/factories
echo "  may use Random" >> package.stet

# Makes a file the part `choices` of the project's program.
use_choices() {
  echo "== ${1#"$programs"/}"
  cp "$1" src/choices.stet
}
