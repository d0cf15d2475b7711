// Why patterns that leave each Blame a suspect lose no changed result.
part of evidence

pub proof fn a_suspect_sets_off_each_change(
  ignored: [Pattern],
  blames: [Blame],
  builds: [Build],
  marks: [Mark],
) {
  require every at in 0..builds.size {
    if changed_result(builds, at) { is_traced(blames, builds, marks, at) }
  }

  claim if leaves_a_suspect(ignored, blames) { loses_no_change(ignored, builds, marks) }
}

pub proof fn every_build_runs_if_nothing_is_ignored(
  ignored: [Pattern],
  builds: [Build],
  marks: [Mark],
  end: Size,
) {
  require end <= builds.size
  claim if ignored.is_empty() {
    every at in 0..end { would_run(ignored, builds, marks, at) }
  }

  if end > 0 {
    every_build_runs_if_nothing_is_ignored(ignored, builds, marks, end - 1)
  }
}

proof fn an_important_path_is_recorded(builds: [Build], path: Text) {
  claim if is_known_to_matter(builds, path) { is_recorded(builds, path) }
}
