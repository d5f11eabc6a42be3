// Reads and writes part of a frame. A short frame may be in two pieces, so these go piece by piece.

part of frames

pub const zero_page: [u8; page_size] = [0; page_size]

// Returns where a frame's bytes from `at` are in the pool, and how many are in a row there, up to
// `end`.
inline fn Frames.piece(self, frame: Frame, at: Within, end: Within) -> (Size, Within) {
  proved require @has(frame) and at < end <= @room(frame)
  claim 0 < result.1 <= end - at and result.0 + result.1 <= @pool.size
  claim every k in at..at + result.1 { @address(frame, k) == result.0 + k - at }

  match frame {
    :full(page) => (page * page_size + at, end - at)
    :short(index) => {
      address = @short.find(index, at)
      (address, min(end - at, page_size - address % page_size))
    }
  }
}

// Fills a buffer with a frame's bytes from `at`. Only a page knows how many of them are its own,
// and the rest may be anything.
pub inline fn Frames.read(self, frame: Frame, at: Within, edit buffer: [u8]) {
  proved require @users_of(frame) > 0 and at + buffer.size <= @room(frame)
  claim buffer.size == old buffer.size
    and every k in 0..buffer.size { buffer[k] == @byte(frame, at + k) }

  var done: Size = 0
  while done < buffer.size {
    decreases buffer.size - done

    (address, length) = @piece(frame, at + done, at + buffer.size)
    buffer[done..done + length].copy_from(@pool[address..address + length])
    done += length
  }
}

// Says if a frame starts with some earlier bytes, then zeros, with others written over them at
// `at`.
pub spec fn Frames.has_written(
  self,
  frame: Frame,
  was: Frames,
  source: Frame,
  length: Int,
  at: Int,
  bytes: [u8],
) -> Bool {
  end = max(length, at + bytes.size)
  end <= @room(frame) and every k in 0..end {
    @byte(frame, k)
      == if at <= k < at + bytes.size {
        bytes[k - at]
      } else if k < length {
        was.byte(source, k)
      } else {
        0
      }
  }
}

// Returns a frame with one user, which has zeros up to `at` and then these bytes.
pub fn Frames.add(edit self, at: Within, bytes: [u8]) -> Frame {
  require at + bytes.size <= page_size
  claim @users_of(result) == 1 and @has_moved_user(old self, none, result)
  claim at + bytes.size <= @room(result) and every k in 0..at + bytes.size {
    @byte(result, k) == if k < at { 0 } else { bytes[k - at] }
  }

  frame = @allocate_for(at + bytes.size)
  @store(frame, 0, at, bytes)
  frame
}

// Writes to a frame for one of its users, whose bytes are the first `length` and then zeros.
// Returns the frame that the user has afterward, which is a new one if the old one was shared or is
// too short. A page that grows is likely to grow again, so that gets a full one.
pub fn Frames.overwrite(edit self, frame: Frame, length: Within, at: Within, bytes: [u8]) -> Frame {
  require at + bytes.size <= page_size
  proved require @users_of(frame) > 0 and length <= @room(frame)
  claim @users_of(result) == 1 and @has_moved_user(old self, frame, result)
  claim @has_written(result, old self, frame, length, at, bytes)

  end = at + bytes.size
  is_shared = @is_shared(frame)
  if not is_shared and end <= @room_in(frame) {
    @store(frame, length, at, bytes)
    return frame
  }

  target = @allocate_for(if is_shared { max(length, end) } else { page_size })
  @copy_range(frame, target, 0, min(at, length))
  @copy_range(frame, target, end, length)
  @store(target, length, at, bytes)
  @release(frame)
  target
}

// Says if nothing that's in use has changed but one frame's bytes.
spec fn Frames.differs_only_in(self, was: Frames, changed: Frame) -> Bool {
  identical(@short, was.short) and @pool.size == was.pool.size and every frame: Frame {
    @users_of(frame) == was.users_of(frame)
      and (frame == changed or @users_of(frame) <= 0 or @is_as_in(was, frame))
  }
}

fn Frames.copy_range(edit self, source: Frame, target: Frame, from: Within, to: Within) {
  proved require @users_of(source) > 0 and to <= @room(source)
  proved require @has(target) and to <= @room(target) and target != source
  claim @differs_only_in(old self, target)
  claim every k in 0..page_size {
    @byte(target, k) == (old self).byte(if from <= k < to { source } else { target }, k)
  }

  var at = from
  while at < to {
    invariant from <= at <= max(from, to) and @differs_only_in(old self, target)
    invariant every k in 0..page_size {
      @byte(target, k) == (old self).byte(if from <= k < at { source } else { target }, k)
    }

    decreases to - at

    (original, available) = @piece(source, at, to)
    (address, length) = @piece(target, at, at + available)
    spec before = self
    @pool.copy_items(original, address, length)
    proof changing_piece(before, self, target, at, address, length)
    at += length
  }
}

// Writes bytes at `at`, and zeros in any gap between `length` and there.
inline fn Frames.store(edit self, frame: Frame, length: Within, at: Within, bytes: [u8]) {
  proved require @users_of(frame) > 0 and max(length, at + bytes.size) <= @room(frame)
  claim @differs_only_in(old self, frame)
    and @has_written(frame, old self, frame, length, at, bytes)

  if length < at { @write(frame, length, zero_page[..at - length]) }
  @write(frame, at, bytes)
}

fn Frames.write(edit self, frame: Frame, at: Within, bytes: [u8]) {
  proved require @users_of(frame) > 0 and at + bytes.size <= @room(frame)
  claim @differs_only_in(old self, frame)
  claim every k in 0..page_size {
    @byte(frame, k)
      == if at <= k < at + bytes.size { bytes[k - at] } else { (old self).byte(frame, k) }
  }

  var done: Size = 0
  while done < bytes.size {
    invariant every k in 0..page_size {
      @byte(frame, k) == if at <= k < at + done { bytes[k - at] } else { (old self).byte(frame, k) }
    }

    decreases bytes.size - done

    (address, length) = @piece(frame, at + done, at + bytes.size)
    spec before = self
    @pool[address..address + length].copy_from(bytes[done..done + length])
    proof changing_piece(before, self, frame, at + done, address, length)
    done += length
  }
}
