#!/bin/sh
# Runs each whole program in README.md, and compares what it prints with the text below it.
set -eu

folder=tmp/readme
trap 'rm -rf $folder' EXIT
mkdir -p $folder
awk -v folder=$folder '
  /^```stet/ { file = folder "/example" ++count ".stet"; next }
  /^```text/ { file = folder "/example" count ".expected"; next }
  /^```/ { file = ""; next }
  file { sub("local/repair", "repair"); print > file }
' README.md

for expected in $folder/*.expected; do
  stet run "${expected%.expected}.stet" > $folder/printed
  diff "$expected" $folder/printed
done
