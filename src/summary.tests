import ./delays { Losses, Miss }
import ./meter { Share, Traffic }
import ./samples

test "the worst delay is the longest, and an open wait wins a tie" {
  var record = Record()
  for (length, is_delivered) in [(5, true), (9, true), (7, false)] {
    record.add(0, Delay { since: 0, length, is_delivered, miss: none })
  }

  expect record.worst == Worst { length: 9, is_open: false }
  record.add(0, Delay { since: 0, length: 9, is_delivered: false, miss: none })
  expect record.worst == Worst { length: 9, is_open: true }
  record.add(0, Delay { since: 0, length: 9, is_delivered: true, miss: none })
  expect record.worst == Worst { length: 9, is_open: true }
}

test "rivals are added up over the misses, and the largest are named" {
  bus = Bus(samples.network_of(List.filled_by(6, id => samples.message("m{id}", id, 0))))
  shares = [900, 100, 300, 0, 200, 300].map(time => Share { time, frames: 1 })
  miss = Miss { losses: Losses {}, traffic: Traffic { unblamed: 0, shares } }
  var record = Record()
  for _ in 0..2 {
    record.add(0, Delay { since: 0, length: 1800, is_delivered: true, miss })
  }

  expect rival_list(bus, record) == "m2 (0.600 ms), m5 (0.600 ms), m4 (0.400 ms) and 1 more"
}

test "a run that never began has no delays and no load" {
  text = summarize(Bus(samples.car()), List.filled(3, Record()), samples.car().controllers)
  expect text.ends_with("10.000 ms            -       0\n\n0 deadlines missed in 0.000 ms.\n")
}
