// Why frames that each come after the one before are sorted.
part of frame

proof fn rising_is_sorted(frames: [Frame]) {
  require every i in 1..frames.size { frames[i - 1] < frames[i] }
  claim frames.strictly_sorted((x, y) => x < y)

  if frames.size > 1 {
    last = frames.size - 1
    rising_is_sorted(frames[..last])
    prove every i in 0..last { frames[i] < frames[last] and not (frames[last] < frames[i]) } by {
      order_is_transitive(frames[i], frames[last - 1], frames[last])
    }
  }
}

proof fn order_is_transitive(a: Frame, b: Frame, c: Frame) {
  claim if a <= b and b < c { a < c and not (c < a) }
}
