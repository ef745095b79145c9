// Keeps the controllers in lockstep with the bus. They work on each tick side by side, but the bus
// sees nothing until all have answered, and then takes their answers in the bus file's order.
import exec
import tasks
import ./bus { Bus, Event, Request }
import ./child { Child, Patience }
import ./faults { Fault }
import ./network { Controller, ControllerId, Name, Network, max_time }
import ./protocol
import ./stand_ins { StandIns, are_recorded, keeps_schedules }

pub data ControllerFailed { name: Name, fault: Fault }

pub fn ControllerFailed.describe(self) -> Text { "{@name} {@fault.describe()}" }

// A controller that runs, with the outcome of the last thing that it was asked.
type Node {
  id: ControllerId,
  name: Name,
  child: Child,
  requests: List<Request> = [],
  fault: Fault? = none,
}
  claim @requests == @child.latest_answer

pub type Simulation {
  pub readonly network: Network,
  pub readonly bus: Bus,
  nodes: List<Node>,
  stand_ins: StandIns,
  next_tick: Int = 0,
}
  claim @bus.follows(@network) and @nodes.size == running_ids(@network.controllers).size
  claim @stand_ins.network == @network and @stand_ins.is_at_turn(0, @bus)
  claim keeps_schedules(@bus, @network)
  claim 0 <= @bus.meter.now <= @next_tick
  claim if @nodes.is_empty() { @next_tick == 0 or @next_tick >= max_time }

// If no controller runs, nobody is asked at a tick, so the first one can last for the whole run.
fn Simulation.tick_length(self) -> Int {
  if @nodes.is_empty() { max_time } else { @network.timing.tick_us }
}

spec fn running_ids(controllers: [Controller]) -> [Int] {
  range_list(0, controllers.size).filter(id => controllers[id].command is not none)
}

// The controllers' latest requests, in the bus file's order and then in the order they were
// written.
spec fn requests_of(nodes: [Node]) -> [Request] { nodes.flat_map(node => node.requests) }

// The withdrawals among these events, and the offers that were made by controllers that run.
spec fn answers_in(events: [Event], network: Network) -> [Event] {
  events.filter(
    event => event.kind is :withdrawn | :nothing_to_withdraw
      or (event.kind is :offered(_) and not network.is_from_stand_in(event.message))
  )
}

// Whether these events are what came of these requests, one for each and in order.
spec fn are_outcomes(events: [Event], requests: [Request], now: Int) -> Bool {
  events.size == requests.size and every at, event in events {
    event.at == now and match requests[at] {
      :offer(offer) => event.kind is :offered(_)
        and event.message == offer.message
        and event.payload == offer.payload
      :withdraw(message) =>
        event.kind is :withdrawn | :nothing_to_withdraw and event.message == message
    }
  }
}

// Whether each controller's news has grown by just what it has to hear of these events.
spec fn have_heard(nodes: [Node], earlier: [Node], network: Network, events: [Event]) -> Bool {
  nodes.size == earlier.size and every at, node in nodes {
    node.id == earlier[at].id
      and node.child.news.bytes
        == earlier[at].child.news.bytes
          + events.flat_map(event => protocol.news_for(node.id, network, event))
  }
}

pub fn Simulation.start(
  network: Network,
  folder: Path,
  patience: Patience,
  errors: exec.Stdio,
) -> Simulation {
  claim if succeeds {
    result.network == network and result.bus.meter.now == 0 and result.bus.history.size == 0
  }

  claim if succeeds {
    every node in result.nodes { node.child.news.is_empty() }
  }

  claim if succeeds { result.next_tick == 0 }

  // Every controller that has a command is started, and no other.
  claim if succeeds {
    result.nodes.map(node => Int(node.id)) == running_ids(network.controllers)
  }

  var nodes = List<Node>()
  for id, controller in network.controllers {
    if controller.is_stand_in() { continue }
    name = controller.name
    child = Child.start(network, id, folder, patience, errors) catch fault {
      fail ControllerFailed { name, fault }
    }

    nodes.push(Node { id, name, child })
  }

  Simulation { network, bus: Bus(network), nodes, stand_ins: StandIns(network) }
}

// Stand-ins can fill a tick with any number of events. It's paused after about this many, so that
// they needn't all be held, and a signal is noticed.
const batch_size = 1000

// Runs to the next tick, or to `end` if that's sooner, unless it pauses on the way. Wherever it
// stops, the bus is as it would be if the run ended there.
pub fn Simulation.advance(edit self, end: Int) -> List<Event> {
  proved require @bus.meter.now < end

  spec began = old @bus.meter.now
  spec is_tick = old @bus.meter.now == old @next_tick

  // A tick that some controller didn't answer leaves no mark on the bus.
  claim if fails { is_tick and identical(@bus, old @bus) }
  claim if succeeds { @bus.history == old @bus.history + result }
  claim if succeeds { began < @bus.meter.now <= end }

  // A tick is paused only for a full batch, and never without stand-ins' traffic.
  claim if succeeds {
    @bus.meter.now == min(@next_tick, end) or result.size >= batch_size
  }

  claim if succeeds and @network.has_no_stand_in_traffic() {
    @bus.meter.now == min(@next_tick, end)
  }

  // With no controller to ask, only a full batch of events stops it short of the end. So the number
  // of calls that a run takes doesn't grow with its ticks.
  claim if succeeds and @nodes.is_empty() and end <= max_time {
    @bus.meter.now == end or result.size >= batch_size
  }

  // There's no other way for time to pass, or for a request to reach the bus.
  claim never uses Bus.step except [StandIns.run_wire]
  claim never uses Bus.offer except [StandIns.take_turn, take_answer]
  claim never uses Bus.withdraw except [take_answer]

  // The controllers are asked at each tick, and at no other time.
  // - That `ask_all` asks each one once, keeps their order and misses no fault is only tested.
  claim ask_all.calls.size == if is_tick { 1 } else { 0 }
  claim if succeeds {
    @next_tick == old @next_tick + (if is_tick { @tick_length() } else { 0 })
  }

  claim if succeeds and not @nodes.is_empty() {
    @next_tick == old @next_tick + ask_all.calls.size * @network.timing.tick_us
  }

  claim before ask_all(nodes, _) { identical(nodes, old @nodes) }
  claim before Child.ask(_, prompt, at) { prompt is :tick and at == began }
  claim if succeeds and is_tick { Child.ask.calls.size == @nodes.size }

  // The bus gets each request of a tick before the wire moves, and no others but the stand-ins'.
  claim if succeeds and is_tick {
    any ask_all(asked, _) returned _ {
      are_outcomes(answers_in(result, @network), requests_of(asked), began)
    }
  }

  claim if succeeds and not is_tick { answers_in(result, @network).size == 0 }

  // A delivery goes to all of its subscribers and nobody else. Only its sender hears what became of
  // an offer.
  claim if succeeds and is_tick {
    any ask_all(asked, _) returned _ { have_heard(@nodes, asked, @network, result) }
  }

  claim if succeeds and not is_tick { have_heard(@nodes, old @nodes, @network, result) }

  now = @bus.meter.now
  var events = List<Event>()
  if now == @next_tick {
    ask_all(edit @nodes, (edit node) => node.requests = node.child.ask(:tick, now))
    @next_tick = now + @tick_length()
    events = take_tick_requests(edit @bus, edit @stand_ins, @nodes, @network)
  } else {
    @stand_ins.offer_from(0, edit @bus, edit events)  // This goes on with a tick that was paused.
  }

  run_batch(edit @bus, edit @stand_ins, min(@next_tick, end), edit events)
  @announce(events)
  events
}

// Takes the answers and the stand-ins' offers, in the bus file's order of controllers.
fn take_tick_requests(
  edit bus: Bus,
  edit stand_ins: StandIns,
  nodes: [Node],
  network: Network,
) -> List<Event> {
  proved require stand_ins.network == network and stand_ins.is_at_turn(0, bus)

  claim stand_ins.network == network and stand_ins.have_offered(bus)
  claim bus.history == old bus.history + result and bus.meter.now == old bus.meter.now
  claim are_outcomes(answers_in(result, network), requests_of(nodes), bus.meter.now)

  var events = List<Event>(), turn: Size = 0
  for node in nodes {
    invariant bus.history == old bus.history + events and bus.meter.now == old bus.meter.now

    spec earlier = events
    turn = stand_ins.offer_before(node.id, turn, edit bus, edit events)
    prove answers_in(events, network) == answers_in(earlier, network)
    take_answer(edit bus, node.requests, network, edit events)
  }

  spec answered = events
  stand_ins.offer_from(turn, edit bus, edit events)
  prove answers_in(events, network) == answers_in(answered, network)
  events
}

fn take_answer(edit bus: Bus, requests: [Request], network: Network, edit events: List<Event>) {
  proved require bus.follows(network) and bus.is_taking_offers()

  claim bus.follows(network) and bus.is_taking_offers()
  claim (old events).is_prefix_of(events) and bus.meter.now == old bus.meter.now
  claim bus.history == old bus.history + events[old events.size..]
  claim are_outcomes(events[old events.size..], requests, bus.meter.now)
  claim every id: Size { bus.misses(id) == (old bus).misses(id) }
  claim answers_in(events, network) == answers_in(old events, network) + events[old events.size..]
  claim every stand_ins: StandIns, turn: Size {
    if stand_ins.network == network and stand_ins.is_at_turn(turn, old bus) {
      stand_ins.is_at_turn(turn, bus)
    }
  }

  for request in requests {
    if network.controllers[network.messages[request.message()].sender].is_stand_in() {
      panic("a controller can offer or withdraw only its own messages")
    }

    events.push(match request {
      :offer(offer) => bus.offer(offer)
      :withdraw(message) => bus.withdraw(message)
    })
  }
}

// Runs the wire once this microsecond's offers have been made, with the stand-ins' on the way.
fn run_batch(edit bus: Bus, edit stand_ins: StandIns, until: Int, edit events: List<Event>) {
  proved require stand_ins.have_offered(bus) and bus.meter.now < until

  claim stand_ins.network == old stand_ins.network and stand_ins.is_at_turn(0, bus)
  claim are_recorded(events, old events, bus, old bus, stand_ins.network)
  claim old bus.meter.now < bus.meter.now <= until
  claim bus.meter.now == until or events.size >= batch_size
  claim if stand_ins.network.has_no_stand_in_traffic() { bus.meter.now == until }

  loop {
    invariant old bus.meter.now <= bus.meter.now < until

    stand_ins.run_wire(edit bus, until, edit events)
    if bus.meter.now == until or events.size >= batch_size { return }
    stand_ins.offer_from(0, edit bus, edit events)
  }
}

fn Simulation.announce(edit self, events: [Event]) {
  claim have_heard(@nodes, old @nodes, @network, events)

  var news: List<Text> = List.filled(@network.controllers.size, "")
  for at, event in events {
    invariant every id, lines in news {
      lines.bytes == events[..at].flat_map(earlier => protocol.news_for(id, @network, earlier))
    }

    protocol.announce(@network, event, edit news)
  }

  for at in 0..@nodes.size {
    invariant every position in 0..at { @nodes[position].id < news.size }
    invariant every position, node in @nodes {
      earlier = (old @nodes)[position]
      told = if position < at { news[node.id].bytes } else { [] }
      node.id == earlier.id and node.child.news.bytes == earlier.child.news.bytes + told
    }

    @nodes[at].child.tell(news[@nodes[at].id])
  }
}

// Tells the controllers that the run is over, and waits for them to exit. Any last requests are
// counted, though the wire has no time left for them.
pub fn Simulation.finish(edit self) -> List<Event> {
  claim if fails { identical(@bus, old @bus) }
  claim if succeeds { @bus.history == old @bus.history + result }
  claim @bus.meter.now == old @bus.meter.now

  // Nothing that's written after `stop` changes the number of misses.
  claim every id: Size { @bus.misses(id) == (old @bus).misses(id) }

  // As in a tick, the bus gets every request and no others.
  claim ask_all.calls.size == 1
  claim before ask_all(nodes, _) { identical(nodes, old @nodes) }
  claim before Child.ask(_, prompt, at) { prompt is :stop and at == old @bus.meter.now }
  claim if succeeds { Child.ask.calls.size == @nodes.size }
  claim if succeeds {
    any ask_all(asked, _) returned _ { are_outcomes(result, requests_of(asked), @bus.meter.now) }
  }

  now = @bus.meter.now
  ask_all(edit @nodes, (edit node) => node.requests = node.child.ask(:stop, now))
  @take_last_requests()
}

fn Simulation.take_last_requests(edit self) -> List<Event> {
  claim @bus.history == old @bus.history + result and @bus.meter.now == old @bus.meter.now
  claim are_outcomes(result, requests_of(@nodes), @bus.meter.now)
  claim every id: Size { @bus.misses(id) == (old @bus).misses(id) }

  var events = List<Event>()
  for node in @nodes { take_answer(edit @bus, node.requests, @network, edit events) }

  events
}

// Ends any controllers that are still running.
pub fn Simulation.terminate(edit self) {
  tasks.each(edit @nodes, (_, edit node) => node.child.terminate())
}

// Waits for every controller even if one fails, so that the fault that's reported is the first in
// the bus file's order and not the first to happen.
fn ask_all(edit nodes: List<Node>, ask: concurrent fn(edit Node) fails Fault) {
  claim if nodes.first_where(node => node.fault is not none) is some(first) {
    fails ControllerFailed(failure) and failure.name == first.name and failure.fault == first.fault
  } else {
    succeeds
  }

  tasks.each(edit nodes, (_, edit node) => ask(edit node) catch fault { node.fault = fault })
  for node in nodes {
    if node.fault is some(fault) { fail ControllerFailed { name: node.name, fault } }
  }
}
