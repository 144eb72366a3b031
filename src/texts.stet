// A column of cells as text, with one for each of a block's lanes.
import ./stars { Count, Lane, block_size }

// Copying this many bytes is quicker than copying just those of a shorter cell.
const spare = 32

pub type Texts { bytes: List<u8> = [], starts: [Size; block_size + 1] = [0; block_size + 1] }

pub fn Texts.new() -> Texts { Texts {} }

// The same as `get`, for claims.
pub spec fn Texts.at(self, lane: Lane) -> [u8] {
  (from, to) = (@starts[lane], @starts[lane + 1])
  if from <= to <= @bytes.size { @bytes[from..to] } else { [] }
}

pub inline fn Texts.get(self, lane: Lane) -> [u8] { @bytes[@starts[lane]..@starts[lane + 1]] }

// A copy of the first lanes, without any room that an earlier block's long cell left behind.
pub fn Texts.first(self, count: Count) -> Texts {
  Texts { bytes: @bytes[..@starts[count]], starts: @starts }
}

// Lanes have to be set in order, from the first, here and below.
pub fn Texts.set(edit self, lane: Lane, text: [u8]) { @set_start_of(lane, text, text.size) }

// Sets a lane to the first `size` bytes of the text.
pub inline fn Texts.set_start_of(edit self, lane: Lane, text: [u8], size: Size) {
  at = @make_room(lane, size)
  if size <= spare and text.size >= spare {
    @bytes[at..at + spare].copy_from(text[..spare])
  } else {
    @bytes[at..at + size].copy_from(text[..size])
  }
}

// Sets a lane to the lowest bytes of two words.
pub inline fn Texts.set_words(
  edit self,
  lane: Lane,
  head: u64,
  head_size: Size,
  tail: u64,
  tail_size: Size,
) {
  at = @make_room(lane, head_size + tail_size)
  @bytes.store_le64(at, head)
  @bytes.store_le64(at + head_size, tail)
}

// Returns where the lane's text starts.
inline fn Texts.make_room(edit self, lane: Lane, size: Size) -> Size {
  at = @starts[lane]
  @starts[lane + 1] = at + size
  if @bytes.size < at + size + spare { @bytes.grow_to(at + size + 64 * spare, 0) }
  at
}
