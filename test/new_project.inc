# For a script to source. It moves to a new project that has added this package, and that's removed
# when the script ends.
package=$PWD
project=$(mktemp -d)
trap 'rm -rf "$project"' EXIT
cd "$project"
stet new . tool empty
stet add "$package" acme/guard_door

build() { stet build src/main.stet -o tmp/main; }
