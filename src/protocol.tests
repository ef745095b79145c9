import ./bus { Bus }
import ./samples { block, brake, speed }

fn from_rear(line: [u8]) -> Line { Vocabulary(samples.car(), 1).parse(line, 3000) }

test "a controller's lines are read" {
  expect from_rear("offer speed 0aFF")
    == :request(:offer(Offer { message: speed, payload: [10, 255] }))
  expect from_rear(" offer\tblock ") == :request(:offer(Offer { message: block, payload: [] }))
  expect from_rear("offer speed 0102030405060708") is :request(:offer(_))
  expect from_rear(" withdraw\tblock ") == :request(:withdraw(block))
  expect from_rear("done 3000") == :done
}

test "each mistake is caught" {
  expect from_rear(each("", "done", "offer", "offer speed 00 00", "hello")) fails :unknown_line
  expect from_rear(each("withdraw", "withdraw speed 00")) fails :unknown_line
  expect from_rear([255]) fails :unknown_line
  expect from_rear(each("done 2000", "done soon")) fails :wrong_time
  expect from_rear(each("offer brake", "offer horn")) fails :not_its_own
  expect from_rear(each("withdraw brake", "withdraw horn")) fails :not_its_own
  expect from_rear(each("offer speed 1", "offer speed zz")) fails :bad_payload
  expect from_rear("offer speed 010203040506070809") fails :long_payload
}

test "the sender hears what became of an offer, and only subscribers receive it" {
  network = samples.car()
  var bus = Bus(network), events = List<Event>()
  for serial, message in [brake, speed, speed, block, block] {
    events.push(bus.offer(Offer { message, payload: List.filled(serial % 2, u8(serial)) }))
  }

  while bus.step(1000) is some(event) { events.push(event) }
  var heard: List<Text> = ["", ""]
  for event in events { announce(network, event, edit heard) }

  expect heard[0] == "accepted 0 brake\nsent 400 brake\n"
  expect heard[1] == """
    accepted 0 speed 01
    overwrote 0 speed
    accepted 0 block 03
    refused 0 block
    received 400 brake
    sent 800 speed

    """
}

test "only the sender hears of a withdrawal, and only if there was something to take back" {
  network = samples.car()
  var bus = Bus(network), heard: List<Text> = ["", ""]
  _ = bus.offer(Offer { message: brake, payload: [7] })
  for _ in 0..2 { announce(network, bus.withdraw(brake), edit heard) }
  expect heard == ["withdrawn 0 brake 07\n", ""]
}
