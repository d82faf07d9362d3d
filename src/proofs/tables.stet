// Why one line for each run of designs with the same odds leaves nothing out.
part of tables

proof fn first_of_run_stands_for_it(members: [Size], ranked: [Rated]) {
  require is_safest_first(ranked), members.is_sorted(), every at in members { at < ranked.size }
  decreases members.size

  spec runs = members.chunks_by(at => ranked[at].odds)
  claim every at in members {
    any run in runs { stands_for(ranked, run[0], at) }
  }

  if runs.first() is some(run) {
    rest = members[run.size..]
    prove run == members[..run.size]
    prove runs[1..] == rest.chunks_by(at => ranked[at].odds)
    prove every i in 0..run.size { stands_for(ranked, run[0], members[i]) }
    first_of_run_stands_for_it(rest, ranked)
  }
}
