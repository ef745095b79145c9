// What /proc tells of a controller's processes. std/exec reports a tree only once all of it is
// gone.
import io

// Part of /proc/PID/stat. `status` is as wait(2) would give it, if nobody has collected it.
data Stat { state: Text, threads: Int, status: Int }

fn parse_stat(line: [u8]) -> Stat? {
  // The fields from the third on follow the program's name, which may hold any bytes.
  (_, rest) = line.cut_last(')')
  fields = (try (try rest).utf8()).words().list()
  Stat {
    state: try fields.get(0),
    threads: try fields.get(17)?.to_int(),
    status: try fields.get(49)?.to_int(),
  }
}

// A process can vanish at any moment, and then there's nothing to tell of it.
fn stat(pid: Int) -> Stat? {
  parse_stat(io.read("/proc/{pid}/stat") catch _ { return none })
}

pub type Progress = running | succeeded | failed

// How far a tree's first process has got. It's a zombie from its exit until the tree ends.
pub fn progress(pid: Int) -> Progress {
  found = stat(pid) else return :running

  // A process whose first thread has ended looks like a zombie too.
  if found.state != "Z" or found.threads > 1 { return :running }
  if found.status == 0 { :succeeded } else { :failed }
}

test "a program's name can't pass for the fields that follow it" {
  line = "7 (a) R 1 (b) Z 6 {"0 ".repeat(15)}1 {"0 ".repeat(31)}1792\n"
  expect parse_stat(line) == Stat { state: "Z", threads: 1, status: 1792 }
  expect parse_stat(line[..40]) is none
}
