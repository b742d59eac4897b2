# For a script to source. It makes the folder $work, which lasts until the script exits, and puts each
# of README.md's examples there as exampleN.stet, with what it's said to print as exampleN.text.
# They import this package by its own name.
mkdir -p tmp
work=$(mktemp -d tmp/readmeXXXXXX)
trap 'rm -r "$work"' EXIT

sed 's|^import pacific/remap|import remap|' README.md | awk -v work="$work" '
  $0 == "```stet" { file = work "/example" ++count ".stet"; next }
  $0 == "```text" { file = work "/example" count ".text"; next }
  /^```/ { file = "" }
  file { print > file }
'
test -f "$work/example1.stet"
