// The columns that --keep adds to the catalog.
import unicode
import ./catalog { longitude_limit, usual_headings, write_longitude, write_number }
import ./digits { Decimals, max_decimal }
import ./measure { Scene, Sights, Truths }
import ./names { Name, Quantity, column_named }
import ./stars { Block, Column, Count }
import ./texts { Texts }

const places = 6

pub data Kept { name: Name, heading: Text }

// Adds any column that it needs to those that are read from the star file.
pub fn Kept.new(take name: Name, edit columns: List<Text>) -> Kept {
  // Its column has digits that the true value would lose.
  if name.quantity == :truth(:luminosity) { name.quantity = column_named(name.text, edit columns) }

  is_usual = usual_headings.any(usual => unicode.equals_no_case(usual, name.text))
  Kept { name, heading: if is_usual { "true_{name.text}" } else { name.text } }
}

// Returns each column's cells for a block.
pub fn cells_for(
  columns: [Kept],
  scene: Scene,
  block: Block,
  sights: Sights,
  truths: Truths,
) -> List<Texts> {
  proved require scene.shows(block, sights, truths)

  claim result.size == columns.size
  claim every i, column in columns {
    identical(result[i], column.cells(scene, block, sights, truths))
  }

  columns.map(column => column.cells(scene, block, sights, truths))
}

fn Kept.cells(self, scene: Scene, block: Block, sights: Sights, truths: Truths) -> Texts {
  proved require scene.shows(block, sights, truths)

  // The cells are copied from the star file, or else spelled from values that have no noise in
  // them.
  claim if @name.quantity is :column(at) {
    identical(result, block.texts[at].first(block.count))
  } else {
    any spell returned spelled { identical(result, spelled) }
  }

  claim before spell(_, values, count) {
    count == block.count and every lane in 0..count {
      identical(values[lane], @name.quantity.value(scene.observer, scene.dust, block, lane))
    }
  }

  quantity = @name.quantity
  if quantity is :column(at) { return block.texts[at].first(block.count) }
  spell(quantity, quantity.values(scene, block, sights, truths), block.count)
}

fn spell(quantity: Quantity, values: Column, count: Count) -> Texts {
  var decimals = Decimals {}, cells = Texts()
  decimals.spell(values, count, places, after_comma: false)
  limit = if quantity == :longitude { longitude_limit(places) } else { max_decimal }
  for lane in 0..count {
    if values[lane].abs() < limit {
      (head, head_size) = (decimals.heads.words[lane], decimals.heads.size(lane))
      cells.set_words(lane, head, head_size, decimals.tails[lane], places - 1)
    } else {
      cells.set(lane, any_cell(quantity, values[lane]))
    }
  }

  cells
}

// The general way to spell a value.
fn any_cell(quantity: Quantity, value: F64) -> List<u8> {
  if not value.is_finite() { return [] }

  var cell = List<u8>()
  if quantity == :longitude {
    write_longitude(edit cell, value, places)
  } else {
    write_number(edit cell, value, places)
  }

  cell
}
