#!/bin/sh
# Runs each of README.md's examples in a new program that adds this package, as a user would, and
# compares what it prints with the block that follows it.
set -e
package=$PWD
folder=$(mktemp -d)
trap 'rm -rf "$folder"' EXIT
cd "$folder"

awk '
  /^```stet$/ { n++; file = n ".example"; next }
  /^```text$/ { file = n ".expected"; next }
  /^```/ { file = ""; next }
  file { print > file }
' "$package/README.md"

stet new program tool empty > /dev/null
cd program
stet add "$package" rocks/rollingball > /dev/null
for example in ../*.example; do
  cp "$example" src/main.stet
  stet run src/main.stet > ../printed
  diff "${example%.example}.expected" ../printed
done
