// The bins that some edges make: below the first, from each up to the next, from the last on, and
// then one for the stars that lack the value.
import ./stars { max_number }

const max_edges = 200

// The texts are as they were typed.
pub type Edges { texts: List<Text>, values: List<F64> }
  claim @values.size <= max_edges and @texts.size == @values.size
  claim every value in @values { value.is_finite() }
  claim every i in 0..@values.size {
    every k in 0..i { @values[k] < @values[i] }
  }

// Returns none unless the text is 1 to 200 strictly rising numbers, with commas between.
pub fn Edges.parse(text: Str) -> Edges? {
  var texts = List<Text>(), values = List<F64>()
  for part in text.split(',') {
    value = try part.to_float()
    if value.abs() > max_number or values.size == max_edges { return none }
    if not values.all(earlier => earlier < value) { return none }
    texts.push(part)
    values.push(value)
  }

  Edges { texts, values }
}

pub fn Edges.bin_count(self) -> Size { @values.size + 2 }

// Whether a value belongs in a bin. A star lacks a value that isn't finite.
pub spec fn Edges.has(self, bin: Int, value: F64) -> Bool {
  last = @values.size
  if not value.is_finite() { return bin == last + 1 }
  0 <= bin <= last
    and (bin == 0 or @values[bin - 1] <= value)
    and (bin == last or value < @values[bin])
}

pub inline fn Edges.bin_of(self, value: F64) -> Size {
  // The value belongs in this bin, and in no other.
  claim result < @bin_count() and @has(result, value)
  claim every bin: Int {
    if @has(bin, value) { bin == result }
  }

  if value.is_finite() { @values.partition_point(edge => edge <= value) } else { @values.size + 1 }
}

// Where a bin starts and ends, as the breakdown shows it.
pub fn Edges.bounds(self, bin: Size) -> List<Text> {
  if bin > @texts.size { return ["", ""] }
  [
    if bin == 0 { "-inf" } else { @texts[bin - 1] },
    if bin == @texts.size { "inf" } else { @texts[bin] },
  ]
}
