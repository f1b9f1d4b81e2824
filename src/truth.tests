// The proofs in truth.stet would say nothing if no gauge met their assumption.
import ./simulated { Gauge }

type Pauses = List<u8> where it.size <= 12  // Enough to fill a history, and to outgrow it.

// The frames of a gauge that tips after each pause, and sends a frame at the tip and a second
// later.
fn frames_of(pauses: Pauses) -> (List<Frame>, List<Int>) {
  tested claim every timeline in rebuild(result.0) { is_honest(timeline, result.0, result.1) }

  var gauge = Gauge {}, sent = List<Frame>()
  for pause in pauses {
    gauge.rain(1, 1 + Int(pause) % 16)
    if pause == 255 { gauge.restart() }
    sent.push(gauge.send())
    gauge.wait(1)
    sent.push(gauge.send())
  }

  (sent, gauge.tip_times)
}

test "a simulated gauge is honest in the sense that the proofs assume" {
  expect frames_of([0, 0, 9, 0, 3, 0, 0, 5, 0, 255, 2]).0.size == 22
}
