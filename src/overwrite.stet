// Decides which files a chart may replace.
import file_details
import io

// An ordinary file may only be replaced if it's empty, or is seen to begin as a chart does.
pub fn may_save_to(path: Path) -> Bool {
  stat = io.stat(path) else return true
  if stat.kind is not :file or stat.size == 0 or is_standard_stream(path) { return true }
  file = io.open(path) catch io.Error { reason: :denied, .. } { return false }
  file.read_exact(0, 4) == "<svg".bytes
}

const stream_names: List<Text> = [
  "/dev/stdout", "/dev/stderr", "/dev/fd/1", "/dev/fd/2", "/proc/self/fd/1", "/proc/self/fd/2",
]

// A chart is added to a standard stream, so it replaces nothing even if that leads to a file.
fn is_standard_stream(path: Path) -> Bool {
  if stream_names.has(path.display()) { return true }
  io.stat_no_follow(path)?.kind is some(:link)
    and stream_names.has(file_details.link_target(path).utf8_lossy())
}
