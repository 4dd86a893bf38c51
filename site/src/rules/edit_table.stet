// Works out the table of `edits.fewest`, whose rows are its `i` and whose columns are its `j`.
//
// An hour's program has 80 million cells, and the chart compares it at every limit. So this does 32
// rows at once, by Myers's bit-vector method, and leaves out the cells that can't matter.
import ./edits { fewest }

const strip_height = 32

// The first search allows this many changes more than the texts differ by in length. Each search
// that falls short is followed by one that allows up to `growth` times as many.
const first_slack = 128
const growth = 16

// `changes` is the last cell, which is for the whole of both texts.
pub type Table { strips: List<Strip>, pub readonly changes: Int }

pub fn Table.new(captions: [Text], corrected: [Text]) -> Table {
  claim result.changes == fewest(captions, corrected, captions.size, corrected.size)

  numbering = Numbering(corrected)
  var budget = (captions.size - corrected.size).abs() + first_slack
  loop {
    found = Search { captions, corrected, budget }.table(numbering)
    if found.changes <= budget { return found }
    budget = min(found.changes, budget * growth)
  }
}

// Exact on every lining-up that has the fewest changes. Elsewhere it may be too high, or none.
pub fn Table.cell(self, i: Size, j: Size) -> Int? {
  if i == 0 { return j }
  (at, bit) = ((i - 1) / strip_height, (i - 1) % strip_height)
  (above, strip) = (@strips[at], @strips[at + 1])
  (rises, falls) = (try strip.rises.get(j - strip.first), try strip.falls.get(j - strip.first))
  rows = u32.max_value() >> (strip_height - 1 - bit)
  Int(above.cell(j)) + (rises & rows).count_ones() - (falls & rows).count_ones()
}

// A number for each different word in the copy, and the copy as those numbers.
type Numbering { numbers: Map<Text, i32>, corrected: List<i32> }

fn Numbering.new(corrected: [Text]) -> Numbering {
  var numbers = Map<Text, i32>(), numbered = List<i32>()
  for word in corrected { numbered.push(numbers.get_or_insert(word, i32(numbers.size))) }

  Numbering { numbers, corrected: numbered }
}

// A search for the linings-up that take at most `budget` changes.
type Search { captions: [Text], corrected: [Text], budget: Int }

fn Search.table(self, numbering: Numbering) -> Table {
  var strips: List<Strip> = [Strip { row: 0, first: 0, cells: [0] }]
  var masks = List.filled(numbering.numbers.size, u32(0))
  while strips[strips.size - 1].row < @captions.size {
    strips.push(@strip_below(strips[strips.size - 1], numbering, edit masks))
  }

  Table { changes: strips[strips.size - 1].cell(@corrected.size), strips }
}

// Some rows of the table. `cells` has the last of them, which is `row`, from column `first` on.
// `rises` and `falls` have the steps down each of those columns.
type Strip { row: Size, first: Size, cells: List<i32>, rises: List<u32> = [], falls: List<u32> = [] }

// Beyond the cells that were worked out, each word of the copy is taken to be added.
fn Strip.cell(self, j: Size) -> i32 {
  at = min(j - @first, @cells.size - 1)
  @cells[at] + i32(j - @first - at)
}

// `masks` is only room to work in.
fn Search.strip_below(self, above: Strip, numbering: Numbering, edit masks: [u32]) -> Strip {
  height = min(strip_height, @captions.size - above.row)
  @mark(above.row, height, numbering, edit masks)
  surplus = @captions.size - @corrected.size
  first: Size = max(above.row - (@budget + surplus) / 2 - 1, 0)
  last: Size = min(above.row + height + (@budget - surplus) / 2, @corrected.size)

  var column = Steps { rises: u32.max_value(), falls: 0 }, top = above.cell(first)
  var cells = List.filled(last - first + 1, top + i32(height))
  var rises = List.filled(cells.size, column.rises), falls = List.filled(cells.size, column.falls)
  for j in first + 1..=last {
    next_top = above.cell(j)
    same = masks[numbering.corrected[@corrected.size - j]]
    (across, down) = column.next(same, next_top - top)
    cells[j - first] = cells[j - first - 1] + across.at(height - 1)
    (rises[j - first], falls[j - first]) = (down.rises, down.falls)
    (column, top) = (down, next_top)
  }

  Strip { row: above.row + height, first, cells, rises, falls }
}

// Gives each of the copy's words, by its number, a bit for each row of the strip that has it.
fn Search.mark(self, row: Size, height: Size, numbering: Numbering, edit masks: [u32]) {
  masks.fill(0)
  for bit in 0..height {
    number = numbering.numbers.get(@captions[@captions.size - 1 - row - bit]) else continue
    masks[number] |= u32(1) << bit
  }
}

// Neighboring cells differ by one at most, so two bits hold each of 32 such differences.
type Steps { rises: u32, falls: u32 }

inline fn Steps.at(self, bit: Int) -> i32 { i32((@rises >> bit) & 1) - i32((@falls >> bit) & 1) }

// From the steps down one column, gives the steps across to the next, and the steps down that.
// `same` has the rows whose word is the next column's, and `above` is the step across over them.
inline fn Steps.next(self, same: u32, above: i32) -> (Steps, Steps) {
  (rise, fall) = (if above > 0 { u32(1) } else { 0 }, if above < 0 { u32(1) } else { 0 })
  starts = same | fall

  // These cells equal the one that's diagonally before them. The sum's carry runs down the column.
  level = (((starts & @rises) +% @rises) ^ @rises) | starts | @falls
  across = Steps { rises: @falls | ~(level | @rises), falls: @rises & level }
  (rises, falls) = ((across.rises <<% 1) | rise, (across.falls <<% 1) | fall)
  (across, Steps { rises: falls | ~(level | rises), falls: rises & level })
}
