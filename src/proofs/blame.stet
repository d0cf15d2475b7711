// Why tracing each changed result back to the one before is enough to trace it all the way.
part of blame

proof fn more_blames_keep_a_stage(
  fewer: [Blame],
  more: [Blame],
  builds: [Build],
  marks: [Mark],
  at: Int,
) {
  require every blame in fewer { more.has(blame) }
  claim if is_traced_a_stage(fewer, builds, marks, at) {
    is_traced_a_stage(more, builds, marks, at)
  }
}

proof fn stages_join(blames: [Blame], builds: [Build], marks: [Mark], end: Size) {
  require end <= builds.size
  require every at in 0..builds.size {
    if changed_result(builds, at) { is_traced_a_stage(blames, builds, marks, at) }
  }

  claim every at in 0..end {
    if changed_result(builds, at) { is_traced(blames, builds, marks, at) }
  }

  if end > 0 { stages_join(blames, builds, marks, end - 1) }
}
