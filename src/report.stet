// What the engineer reads while the run goes on.
import codec
import ./bus { Event }
import ./network { Network }

// Shows simulated time exactly, in milliseconds.
pub fn ms(micros: Int) -> Text { "{micros / 1000}.{(micros % 1000).zero_pad(3)} ms" }

expect ms(0) == "0.000 ms" and ms(12_034) == "12.034 ms"

pub fn trace_line(network: Network, event: Event) -> Text {
  verb: Str = match event.kind {
    :offered(verdict) => verdict.name
    :started => "started"
    :delivered(_) => "delivered"
  }

  payload: Text = if event.payload.is_empty() { "" } else { " {codec.hex(event.payload)}" }
  "{ms(event.at).pad_start(12)}  {verb.pad_end(9)}  {network.messages[event.message].name}{payload}\n"
}
