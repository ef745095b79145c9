// What /proc tells of a controller's processes. std/exec reports a tree only once all of it is
// gone.
import io
import unix { SignalKind }

// Part of /proc/PID/stat. `status` is as wait(2) would give it, if nobody has collected it.
data Stat { state: Text, parent: Int, threads: Int, status: Int }

fn parse_stat(line: [u8]) -> Stat? {
  // The fields from the third on follow the program's name, which may hold any bytes.
  (_, rest) = line.cut_last(')')
  fields = (try (try rest).utf8()).words().list()
  Stat {
    state: try fields.get(0),
    parent: try fields.get(1)?.to_int(),
    threads: try fields.get(17)?.to_int(),
    status: try fields.get(49)?.to_int(),
  }
}

// A process can vanish at any moment, and then there's nothing to tell of it.
fn stat(pid: Int) -> Stat? {
  parse_stat(io.read("/proc/{pid}/stat") catch _ { return none })
}

pub type Progress = running | stopped | succeeded | failed

// How far a tree's first process has got. It's a zombie from its exit until the tree ends.
pub fn progress(pid: Int) -> Progress {
  found = stat(pid) else return :running
  if found.state == "T" { return :stopped }

  // A process whose first thread has ended looks like a zombie too.
  if found.state != "Z" or found.threads > 1 { return :running }
  if found.status == 0 { :succeeded } else { :failed }
}

// Whether this is how a terminal stops a process that uses it from the background.
pub fn is_terminal_signal(number: Int) -> Bool {
  SignalKind.of_number(number) is some(:ttin | :ttou)
}

// Whether the terminal has stopped any of the tree whose first process this is. That process's own
// status doesn't show, since its parent collects it. The same parent adopts the tree's orphans.
pub fn has_helper_stopped_by_terminal(pid: Int) -> Bool {
  first = stat(pid) else return false
  var unseen = children(first.parent)
  while unseen.pop() is some(next) {
    found = stat(next) else continue
    is_stopped = found.state == "T" or found.state == "t"  // The second is under a tracer.
    if is_stopped and is_terminal_signal(found.status) { return true }
    unseen.append(children(next))
  }

  false
}

fn children(pid: Int) -> List<Int> {
  threads = io.list_names("/proc/{pid}/task") catch _ { return [] }
  threads.flat_map(thread => {
    listed = io.read_text("/proc/{pid}/task/{thread}/children") catch _ { "" }
    listed.words().filter_map(word => word.to_int())
  })
}

test "a program's name can't pass for the fields that follow it" {
  line = "7 (a) R 1 (b) Z 6 {"0 ".repeat(15)}1 {"0 ".repeat(31)}1792\n"
  expect parse_stat(line) == Stat { state: "Z", parent: 6, threads: 1, status: 1792 }
  expect parse_stat(line[..40]) is none
}
