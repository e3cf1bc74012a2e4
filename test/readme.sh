#!/bin/sh
# Runs each whole program in README.md, and compares what it prints with the text below it.
set -eu

folder=tmp/readme
trap 'rm -rf $folder' EXIT
mkdir -p $folder
awk -v folder=$folder '
  /^```stet/ { file = folder "/example" ++count ".stet"; next }
  /^```text/ { file = folder "/example" count ".expected"; next }
  /^```/ { file = ""; next }
  file { sub("local/repair", "repair"); print > file }
' README.md

for expected in $folder/*.expected; do
  stet run "${expected%.expected}.stet" > $folder/printed
  diff "$expected" $folder/printed
done

# The program that keeps the better schedule is tested as README.md has it, and not as a copy.
program=$(grep -l 'fn carry_on_or_replan' $folder/*.stet)
cat > "${program%.stet}.tests" <<'END'
// An hour into the first plan, the hospital's line turns out to be broken too.
fn after_new_damage(hospital: Int) -> Schedule {
  var edges = [Edge.broken(0, 1, 6), Edge.working(1, 2), Edge.broken(0, 3, 2)]
  first = Plan.of(Network.new([0, 1, 50, 5], edges, [0])).schedule
  expect first.jobs.map(job => job.edge) == [0, 2]

  edges[1] = Edge.broken(1, 2, 3)
  situation = Situation { now: 1, arrivals: [0], begun: [BegunJob { edge: 0, crew: 0, start: 0 }] }
  carry_on_or_replan(Network.new([0, 1, hospital, 5], edges, [0]), situation, first)
}

test "the replan is kept if the old order would leave a node waiting" {
  kept = after_new_damage(hospital: 50)
  expect kept.jobs.map(job => job.edge) == [0, 1, 2] and kept.total_delay == 511
}

test "so it is if that node has no importance" {
  kept = after_new_damage(hospital: 0)
  expect kept.jobs.map(job => job.edge) == [0, 2, 1] and kept.total_delay == 46
  expect kept.restored_at[2] == 11
}
END
stet test "${program%.stet}.tests"
