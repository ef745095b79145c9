import ./delays { Holder, Losses }
import ./meter { Share }
import ./samples { block, speed }

test "a miss lists every cause, longest first" {
  miss = Miss {
    losses: Losses {
      overwritten: 1,
      refused: 3,
      withdrawn: 2,
      holders: [Holder { message: block, mailboxes: 2 }],
    },
    traffic: Traffic {
      unblamed: 50,
      shares: [
        Share { time: 900, frames: 2 },
        Share { time: 100, frames: 1 },
        Share { time: 2400, frames: 3 },
      ],
    },
  }

  delay = Delay { since: 7000, length: 3450, is_delivered: false, miss }
  expect explain_miss(samples.car(), speed, delay, miss) == """
    MISSED speed: offered at 7.000 ms, still undelivered after 3.450 ms, deadline 1.000 ms
        2.400 ms  blocked by block (3 frames)
        0.900 ms  outranked by brake (2 frames)
        0.100 ms  sending speed itself (1 frame)
        0.050 ms  no retry after a refusal, though a mailbox was free
        overwritten 1 time
        refused 3 times, first when rear's mailboxes held 2 block
        withdrawn 2 times

    """
}
