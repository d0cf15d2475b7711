// Why tracing each changed result back to the one before is enough to trace it all the way.
part of blame

proof fn more_blames_keep_a_stage(fewer: [Blame], more: [Blame], builds: [Build], at: Int) {
  require every blame in fewer { more.has(blame) }
  claim if is_traced_a_stage(fewer, builds, at) { is_traced_a_stage(more, builds, at) }
}

proof fn stages_join(blames: [Blame], builds: [Build], end: Size) {
  require end <= builds.size
  require every at in 0..builds.size {
    if changed_result(builds, at) { is_traced_a_stage(blames, builds, at) }
  }

  claim every at in 0..end {
    if changed_result(builds, at) { is_traced(blames, builds, at) }
  }

  if end > 0 { stages_join(blames, builds, end - 1) }
}
