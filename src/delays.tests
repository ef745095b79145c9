import ./meter { Share }

test "a wait has the parts of the frames at its edges" {
  var meter = Meter(2)
  first = Transmission { message: 0, ends: 100 }
  meter.advance(30, first)
  wait = Wait(meter)
  meter.advance(100, first)
  meter.advance(150, none)
  meter.advance(160, Transmission { message: 1, ends: 200 })
  expect wait.traffic(meter) == Traffic {
    unblamed: 50,
    shares: [Share { time: 70, frames: 1 }, Share { time: 10, frames: 1 }],
  }

  expect Wait(meter).traffic(meter) == Traffic { unblamed: 0, shares: [Share {}, Share {}] }
}

test "a frame that's shown in parts counts once, in each wait that has any of them" {
  var meter = Meter(1)
  before = Wait(meter)
  frame = Transmission { message: 0, ends: 100 }
  meter.advance(10, frame)
  meter.advance(20, none)
  between = Wait(meter)
  meter.advance(30, frame)
  var after = Wait(meter)
  meter.advance(100, none)
  expect before.traffic(meter).shares == [Share { time: 20, frames: 1 }]
  expect between.traffic(meter).shares == [Share { time: 10, frames: 1 }]
  expect after.traffic(meter).shares == [Share {}]

  // Once it's settled, a later frame of the same message isn't taken for the rest of that one.
  after.settle(meter)
  meter.advance(200, Transmission { message: 0, ends: 200 })
  expect between.traffic(meter).shares == [Share { time: 110, frames: 2 }]
  expect after.traffic(meter).shares == [Share { time: 100, frames: 1 }]
}
