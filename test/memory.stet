// How much memory a script's process holds, as Linux gives it.
import io

const status_file = "/proc/self/status"

// Marks the script as skipped if the system doesn't say, and returns whether it did.
pub fn skip_if_unknown() -> Bool {
  if io.exists(status_file) { return false }
  if Env.get("SKIP_FILE") is some(file) { io.save("{file}", "this needs Linux") }
  true
}

pub fn held_kib() -> Int { status("VmRSS") }

pub fn peak_kib() -> Int { status("VmHWM") }

fn status(name: Str) -> Int {
  text = io.read_text(status_file)
  line =
    text.lines().first_where(each_line => each_line.starts_with(name)) else panic("it's listed")
  (line.words().get(1) else "").to_int() else panic("a size is a number")
}
