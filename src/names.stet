// What a NAME on the command line stands for, and its value for each star.
import unicode
import ./dust { Dust }
import ./measure { Scene, Sights, Truth, Truths, true_value }
import ./sky { Observer }
import ./stars { Block, Column, Lane, whole_vectors, zeros }

// A `column` is that one of `Block.named`.
pub type Quantity = truth(Truth) | longitude | latitude | galactic_radius | column(Size)

// The text is as it was typed.
pub data Name { text: Text, quantity: Quantity }

// Any name but a true value's is a column of the star file, which is added to `columns` if it's
// new.
pub fn Name.new(text: Str, edit columns: List<Text>) -> Name {
  quantity = true_value_named(unicode.fold_simple(text)) else column_named(text, edit columns)
  Name { text, quantity }
}

pub fn column_named(text: Str, edit columns: List<Text>) -> Quantity {
  at = columns.find_where(column => unicode.equals_no_case(column, text)) else columns.size
  if at == columns.size { columns.push(text) }
  :column(at)
}

fn true_value_named(name: Str) -> Quantity? {
  match name {
    "l" => :longitude
    "b" => :latitude
    "galactic_radius" => :galactic_radius
    else => :truth(try Truth.from_name(name))
  }
}

// It isn't given the errors, the seed or the limits, so none of those can change it.
pub spec fn Quantity.value(self, observer: Observer, dust: Dust, block: Block, lane: Lane) -> F64 {
  star = block.star(lane)
  direction = measure.sight_of(observer, dust, star).direction
  match self {
    :truth(truth) => true_value(observer, dust, star, truth)
    :longitude => direction.angles(0.0, 0.0).0
    :latitude => direction.angles(0.0, 0.0).1
    :galactic_radius => star.position.x.hypot(star.position.y)
    :column(at) => if at < block.named.size { block.named[at][lane] } else { F64.nan() }
  }
}

// The value isn't finite for a star that lacks it.
pub simd fn Quantity.values(
  self,
  _scene: Scene,
  block: Block,
  sights: Sights,
  truths: Truths,
) -> Column {
  proved require _scene.shows(block, sights, truths)

  claim every lane in 0..block.count {
    identical(result[lane], @value(_scene.observer, _scene.dust, block, lane))
  }

  var values = zeros
  lanes = whole_vectors(block.count)
  match self {
    :truth(truth) => values = truths.columns[Int(truth)]
    :longitude => for lane in 0..lanes { values[lane] = sights.direction(lane).angles(0.0, 0.0).0 }
    :latitude => for lane in 0..lanes { values[lane] = sights.direction(lane).angles(0.0, 0.0).1 }
    :galactic_radius => for lane in 0..lanes {
      position = block.star(lane).position
      values[lane] = position.x.hypot(position.y)
    }
    :column(at) => values = block.named[at]
  }

  values
}
