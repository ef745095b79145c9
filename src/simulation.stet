// Keeps the controllers in lockstep with the bus. They work on each tick side by side, but the bus
// sees nothing until all have answered, and then takes their answers in the bus file's order.
import tasks
import ./bus { Bus, Event, Offer }
import ./child { Child, Fault, Patience }
import ./network { Name, Network }
import ./protocol

pub data ControllerFailed { name: Name, fault: Fault }

pub fn ControllerFailed.describe(self) -> Text { "{@name} {@fault.describe()}" }

// A controller, with the outcome of the last thing that it was asked.
type Node { name: Name, child: Child, offers: List<Offer> = [], fault: Fault? = none }

pub type Simulation { network: Network, pub readonly bus: Bus, nodes: List<Node> }

pub fn Simulation.start(network: Network, folder: Path, patience: Patience) -> Simulation {
  var nodes = List<Node>()
  for id, controller in network.controllers {
    name = controller.name
    child = Child.start(network, id, folder, patience) catch fault {
      fail ControllerFailed { name, fault }
    }

    nodes.push(Node { name, child })
  }

  Simulation { network, bus: Bus(network), nodes }
}

// Collects one tick's offers, and runs the wire to the next tick, or to `end` if that's sooner.
pub fn Simulation.tick(edit self, end: Int) -> List<Event> {
  // A tick that some controller didn't answer leaves no mark on the bus.
  claim if fails { identical(@bus, old @bus) }

  now = @bus.meter.now
  ask_all(edit @nodes, (edit node) => node.offers = node.child.tick(now))

  var events = @take_offers()
  until = min(now + @network.timing.tick_us, end)
  while @bus.step(until) is some(event) { events.push(event) }
  for event in events {
    protocol.announce(@network, event, (id, line) => @nodes[id].child.tell(line))
  }

  events
}

// Tells the controllers that the run is over, and waits for them to exit. Any last offers are
// counted, though the wire has no time left for them.
pub fn Simulation.finish(edit self) -> List<Event> {
  now = @bus.meter.now
  ask_all(edit @nodes, (edit node) => node.offers = node.child.finish(now))
  @take_offers()
}

fn Simulation.take_offers(edit self) -> List<Event> {
  var events = List<Event>()
  for node in @nodes {
    for offer in node.offers { events.push(@bus.offer(offer)) }
  }

  events
}

// Ends any controllers that are still running.
pub fn Simulation.terminate(edit self) {
  tasks.each(edit @nodes, (_, edit node) => node.child.terminate())
}

// Waits for every controller even if one fails, so that the fault that's reported is the first in
// the bus file's order and not the first to happen.
fn ask_all(edit nodes: List<Node>, ask: concurrent fn(edit Node) fails Fault) {
  tasks.each(edit nodes, (_, edit node) => ask(edit node) catch fault { node.fault = fault })
  for node in nodes {
    if node.fault is some(fault) { fail ControllerFailed { name: node.name, fault } }
  }
}
