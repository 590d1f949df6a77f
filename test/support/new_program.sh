# A script sources this to move into a new, temporary program that has added the package, as a user
# would. $package is the package's folder, and $work is the folder above the program's.
package=$PWD
work=$(mktemp -d)
trap 'rm -rf "$work"' EXIT
mkdir -p "$work/program/src"
cd "$work/program"
cp "$package/package.stet" .
stet add "$package" shop/ovenslots
