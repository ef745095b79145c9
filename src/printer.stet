// Writes the report. It doesn't buffer, or a slow reader could block a later flush and use up a
// controller's time.

pub data OutputLost { cause: Text }

pub fn OutputLost.describe(self) -> Text { "output was lost: {@cause}" }

// What a signal keeps from being written goes out with the next text, so the report has no hole.
pub type Printer { unwritten: List<u8> = [] }

pub fn Printer.new() -> Printer { Printer {} }

pub fn Printer.print(edit self, text: Str) {
  claim if succeeds and text.size > 0 {
    any Stdout.write_unbuffered(sent, _) returned :done { sent == old @unwritten + text.bytes }
  }

  bytes = concat([replace(edit @unwritten, []), text])
  if bytes.is_empty() { return }

  written = match Stdout.write_unbuffered(bytes, more_ms: 0) {
    :done => return
    :torn(count) => count
    :canceled | :timed_out => 0
    :failed(cause) => fail OutputLost { cause: "{cause}" }
    :malformed => fail OutputLost { cause: "the write broke" }
  }

  @unwritten = copy bytes[written..]
  fail OutputLost { cause: "its reader was too slow" }
}
