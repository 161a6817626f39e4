// Keeps DATA small. The store appends each change to a log, and by itself it may put off rewriting
// that for as long as the server is quiet, however large it has grown.
import io
import tasks
import ./state { database }

// The most that 32 ships can hold takes about 100 MB, so a rewrite gets the log well under this.
// The old log and the new one are both on disk meanwhile, and they still fit in 300 MB.
pub const max_log_size = 140_000_000

// Runs until it's canceled.
pub fn keep_log_under(max_size: Int, folder: Path) {
  while tasks.sleep(250ms) is :woke {
    rewrite_log_if_over(max_size, folder) catch e {
      if tasks.is_canceled() { return }
      Log.line("can't give back disk space: {e}")
      _ = tasks.sleep(10s)
    }
  }
}

// `erase_removed_data` is meant for erasing what was deleted. It does that by writing the current
// rows to a new log in place of the old one, which is the rewrite that's wanted here. What's saved
// meanwhile goes into the new log too, which may then need another.
fn rewrite_log_if_over(max_size: Int, folder: Path) {
  if log_size(folder) > max_size { database.erase_removed_data() }
}

// The log is in one of two files, or in both during a rewrite. No rewrite would shrink any other.
//
// These names are the store's own, and a new release of Stet could change them. This would then
// return 0 and never cause a rewrite, with no error. But scenes/log_rewrites.tests and
// test/disk.stet would both fail.
fn log_size(folder: Path) -> Int {
  io.list(folder).sum(file => if file.name is "state.0" | "state.1" { file.stat.size } else { 0 })
}
