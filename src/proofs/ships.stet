// Lemmas about a ship's record.
part of ships

// In jobs that are in order, those below a number all come first.
proof fn count_finds_place(jobs: [Job], number: Int) {
  claim if is_in_order(jobs) {
    every i, job in jobs {
      (job.move < number) == (i < jobs.count(other => other.move < number))
    }
  }

  if jobs.size > 0 { count_finds_place(jobs[..jobs.size - 1], number) }
}
