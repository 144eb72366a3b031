// A column of cells as text, with one for each of a block's lanes.
import ./stars { Lane, block_size }

pub type Texts { bytes: List<u8> = [], starts: [Size; block_size + 1] = [0; block_size + 1] }

pub fn Texts.new() -> Texts { Texts {} }

pub inline fn Texts.get(self, lane: Lane) -> [u8] { @bytes[@starts[lane]..@starts[lane + 1]] }

// Lanes have to be set in order, from the first.
pub inline fn Texts.set(edit self, lane: Lane, text: [u8]) {
  @bytes.truncate(@starts[lane])
  @bytes.extend(text)
  @starts[lane + 1] = @bytes.size
}
