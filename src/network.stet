// The bus file, which describes the wire, the controllers on it and the messages that they send.
import codec
import json { Json }

// About 31 years, in microseconds. Times are bounded only so that adding two can't overflow.
pub const max_time = 1_000_000_000_000_000

// A length of simulated time, in microseconds.
pub type Span = Int where 1 <= it <= max_time
pub type Offset = Int where 0 <= it <= max_time

// A stand-in makes its own payloads, so the bus file alone mustn't ask for a huge one.
const max_scheduled_bytes = 65_535

// Positions in a Network's lists. Of two messages, the one with the lower id is the more urgent.
pub type ControllerId = Size
pub type MessageId = Size

// A name has to be one word in the lines that controllers read and write.
pub type Name = Text where is_name(it), "must be made of ASCII letters, digits, _, - and ."
pub type CommandLine = List<Text> where not it.is_empty(), "must name a program"
pub type MailboxCount = Int where it >= 1

pub data Controller { name: Name, command: CommandLine?, mailboxes: MailboxCount }

pub Controller is Json { null_is_none = false }

// A stand-in has mailboxes, but no process.
pub fn Controller.is_stand_in(self) -> Bool { @command is none }

// When a message is due: at regular times, or some time after each delivery of another.
pub type Recurrence =
  | periodic(first: Offset, interval: Span)
  | triggered(trigger: MessageId, lag: Offset)

pub data Schedule { recurrence: Recurrence, payload: List<u8> }

pub data Message {
  name: Name,
  priority: Int,  // The lowest number is the most urgent, and so has the lowest id.
  sender: ControllerId,
  subscribers: List<ControllerId>,
  max_bytes: Size,
  deadline: Span,
  is_queued: Bool,  // Each offer needs a mailbox of its own, and never overwrites another.
  schedule: Schedule? = none,  // This is ignored if its sender runs.
}

pub data Timing { tick_us: Span, frame_us: Span, byte_us: Size }

// The most urgent is first. All that goes by urgency goes by this order, and not by `priority`.
pub type MessagesByUrgency = List<Message>
  where every id in 1..it.size { it[id - 1].priority < it[id].priority }

pub data Network { timing: Timing, controllers: List<Controller>, messages: MessagesByUrgency }

pub data Invalid { reason: Text }

// The file's own shape, in which a message refers to controllers by name.
data BusFile is Json { timing: Timing, controllers: List<Controller>, messages: List<MessageEntry> }

data MessageEntry {
  name: Name,
  priority: Int,
  sender: Name,
  subscribers: List<Name> = [],
  max_bytes: Size,
  deadline_us: Span,
  queued: Bool = false,
  every_us: Span?,
  first_us: Offset?,
  after: Text?,
  lag_us: Offset?,
  payload: Text?,
}

MessageEntry is Json { null_is_none = false }

fn is_name(text: Str) -> Bool {
  not text.is_empty() and text.bytes.all(c => c.is_letter() or c.is_digit() or c is '_' | '-' | '.')
}

pub spec fn Network.is_from_stand_in(self, id: Int) -> Bool {
  message = @messages.get(id) else return false
  @controllers.get(message.sender) is some(sender) and sender.command is none
}

// The schedule that's followed for a message, if its sender is a stand-in.
pub spec fn Network.stand_in_schedule(self, id: Int) -> Schedule? {
  if @is_from_stand_in(id) { @messages[id].schedule } else { none }
}

pub spec fn Network.has_no_stand_in_traffic(self) -> Bool {
  every id in 0..@messages.size { @stand_in_schedule(id) is none }
}

// How long a payload of this size occupies the wire.
pub fn Timing.wire_time(self, bytes: Size) -> Int { @frame_us + @byte_us * bytes }

// Reads a bus file.
pub fn parse(text: [u8]) -> Network {
  file = json.decode_strict<BusFile>(text) catch e { fail Invalid { reason: "{e}" } }
  check_distinct("two controllers are named", file.controllers.map(each => "{each.name}"))
  check_distinct("two messages are named", file.messages.map(each => "{each.name}"))
  check_distinct("two messages have priority", file.messages.map(each => "{each.priority}"))

  // Ids are positions in the sorted file, but the mistake to report is the first as it was written.
  sorted = BusFile { ..file, messages: file.messages.sorted_by(entry => entry.priority) }
  resolved = Map.of(file.messages, entry => (entry.priority, sorted.resolve(entry)))
  messages = sorted.messages.map(entry => resolved[entry.priority])
  Network { timing: file.timing, controllers: file.controllers, messages }
}

fn check_distinct(complaint: Str, values: [Text]) {
  var seen = Set<Text>()
  for value in values {
    if not seen.add(value) { fail Invalid { reason: "{complaint} {value}" } }
  }
}

fn BusFile.resolve(self, entry: MessageEntry) -> Message {
  check_distinct("{entry.name} repeats the subscriber", entry.subscribers.map(name => "{name}"))
  if i128(@timing.byte_us) * entry.max_bytes + @timing.frame_us > max_time {
    fail Invalid { reason: "{entry.name} could occupy the wire for over {max_time} us" }
  }

  Message {
    name: entry.name,
    priority: entry.priority,
    sender: @controller_named(entry.sender, entry),
    subscribers: entry.subscribers.map(name => @controller_named(name, entry)),
    max_bytes: entry.max_bytes,
    deadline: entry.deadline_us,
    is_queued: entry.queued,
    schedule: @schedule(entry),
  }
}

fn MessageEntry.invalid(self, complaint: Str) -> Invalid {
  Invalid { reason: "{@name} {complaint}" }
}

fn BusFile.schedule(self, entry: MessageEntry) -> Schedule? {
  recurrence = @recurrence(entry) else {
    if entry.payload is not none {
      fail entry.invalid("has a payload, but no every_us or after")
    }

    return none
  }

  if entry.max_bytes > max_scheduled_bytes {
    fail entry.invalid("has a schedule, so its max_bytes can't be over {max_scheduled_bytes}")
  }

  hex = entry.payload
    else return Schedule { recurrence, payload: List.filled(entry.max_bytes, u8(0)) }
  payload =
    codec.from_hex(hex) else fail entry.invalid("has a payload that isn't pairs of hex digits")
  if payload.size > entry.max_bytes { fail entry.invalid("has a payload that's over max_bytes") }
  Schedule { recurrence, payload }
}

fn BusFile.recurrence(self, entry: MessageEntry) -> Recurrence? {
  if entry.first_us is not none and entry.every_us is none {
    fail entry.invalid("has first_us, but no every_us")
  }

  if entry.lag_us is not none and entry.after is none {
    fail entry.invalid("has lag_us, but no after")
  }

  match (entry.every_us, entry.after) {
    (some(_), some(_)) => fail entry.invalid("has both every_us and after")
    (some(interval), none) => :periodic(first: entry.first_us else 0, interval: interval)
    (none, some(name)) => :triggered(trigger: @trigger_named(name, entry), lag: entry.lag_us else 0)
    (none, none) => none
  }
}

fn BusFile.trigger_named(self, name: Str, entry: MessageEntry) -> MessageId {
  trigger = @messages.find_where(message => message.name == name)
    else fail entry.invalid("comes after \"{name}\", which isn't a message")
  if not @messages[trigger].subscribers.has(entry.sender) {
    fail entry.invalid("comes after {name}, which {entry.sender} doesn't subscribe to")
  }

  trigger
}

fn BusFile.controller_named(self, name: Str, entry: MessageEntry) -> ControllerId {
  @controllers.find_where(controller => controller.name == name)
    else fail Invalid { reason: "{entry.name} names {name}, which isn't a controller" }
}

// Makes a stand-in of every controller but these, which have to be able to run.
pub fn Network.run_only(edit self, names: [Str]) {
  claim @timing == old @timing and @messages == old @messages
  claim @controllers.size == old @controllers.size
  claim if succeeds {
    every id, controller in old @controllers {
      command = if names.has(controller.name) { controller.command } else { none }
      @controllers[id] == Controller { ..controller, command }
    }
  }

  for name in names {
    controller = @controllers.first_where(each => each.name == name)
      else fail Invalid { reason: "\"{name}\" isn't a controller" }
    if controller.is_stand_in() { fail Invalid { reason: "{name} has no command" } }
  }

  for edit controller in @controllers {
    if not names.has(controller.name) { controller.command = none }
  }
}
