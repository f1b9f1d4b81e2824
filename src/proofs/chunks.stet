// Lemmas about the pieces that `chunks_by` cuts sorted frames into.

import /src/frame { Frame, are_sorted }

// Each piece is sorted too, and has some of the frames, all with one key.
pub proof fn are_parts(frames: [Frame], key: fn(Frame) -> Int) {
  require are_sorted(frames)
  decreases frames.size
  claim every piece in frames.chunks_by(key) { are_sorted(piece) }
  claim every piece in frames.chunks_by(key) {
    every frame in piece { key(frame) == key(piece[0]) and frames.has(frame) }
  }

  if frames.size > 0 { are_parts(frames[frames.chunks_by(key)[0].size..], key) }
}

pub proof fn leave_none_out(frames: [Frame], key: fn(Frame) -> Int) {
  decreases frames.size

  spec pieces = frames.chunks_by(key)
  claim every frame in frames {
    any piece in pieces { key(piece[0]) == key(frame) }
  }

  if frames.size > 0 {
    rest = frames[pieces[0].size..]
    leave_none_out(rest, key)
  }
}

// If the keys never go down, each piece has a higher one than those before it.
pub proof fn keys_rise(frames: [Frame], key: fn(Frame) -> Int) {
  require are_sorted(frames)
  require every j in 0..frames.size {
    every i in 0..j { key(frames[i]) <= key(frames[j]) }
  }

  decreases frames.size

  spec pieces = frames.chunks_by(key)
  claim every j in 0..pieces.size {
    every i in 0..j { key(pieces[i][0]) < key(pieces[j][0]) }
  }

  if frames.size > 0 {
    rest = frames[pieces[0].size..]
    keys_rise(rest, key)
  }
}

// If the keys never go down, a piece has all of the frames with its key.
pub proof fn are_whole(frames: [Frame], key: fn(Frame) -> Int) {
  require are_sorted(frames)
  require every j in 0..frames.size {
    every i in 0..j { key(frames[i]) <= key(frames[j]) }
  }

  decreases frames.size

  spec pieces = frames.chunks_by(key)
  claim every piece in pieces {
    every frame in frames {
      if key(frame) == key(piece[0]) { piece.has(frame) }
    }
  }

  if frames.size > 0 {
    rest = frames[pieces[0].size..]
    are_whole(rest, key)
    keys_rise(frames, key)
  }
}
