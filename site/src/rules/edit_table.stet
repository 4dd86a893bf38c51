// Works out the table of `edits.fewest`, whose rows are its `i` and whose columns are its `j`.
//
// An hour's program has 80 million cells, and the chart compares it at every limit. So this does 32
// rows at once, by Myers's bit-vector method, and leaves out the cells that can't matter.
import ./edits { fewest }

const strip_height = 32

// The first search allows this many changes more than the texts differ by in length. Each search
// that falls short is followed by one that allows up to `growth` times as many.
const first_slack = 128
const growth = 16

// `changes` is the last cell, which is for the whole of both texts.
pub type Table { strips: List<Strip>, pub readonly changes: Int }

pub fn Table.new(captions: [Text], corrected: [Text]) -> Table {
  claim result.changes == fewest(captions, corrected, captions.size, corrected.size)

  numbering = Numbering(corrected)
  var budget = (captions.size - corrected.size).abs() + first_slack
  loop {
    found = Search { captions, corrected, budget }.table(numbering)
    if found.changes <= budget { return found }
    budget = min(found.changes, budget * growth)
  }
}

// Exact on every lining-up that has the fewest changes. Elsewhere it may be too high, or none.
pub fn Table.cell(self, i: Size, j: Size) -> Int? {
  if i == 0 { return j }
  (at, bit) = ((i - 1) / strip_height, (i - 1) % strip_height)
  (above, strip) = (@strips[at], @strips[at + 1])
  (rises, falls) = (try strip.rises.get(j - strip.first), try strip.falls.get(j - strip.first))
  rows = u32.max_value() >> (strip_height - 1 - bit)
  Int(above.cell(j)) + (rises & rows).count_ones() - (falls & rows).count_ones()
}

// A number for each different word in the copy, and the copy as those numbers.
type Numbering { numbers: Map<Text, i32>, corrected: List<i32> }

spec fn is_numbering(numbers: Map<Text, i32>, numbered: [i32], words: [Text]) -> Bool {
  numbered.size == words.size
    and (every at in 0..words.size { numbers.get(words[at]) == numbered[at] })
    and (every _, number in numbers { 0 <= number < numbers.size })
    and (every word, number in numbers {
      every other, it in numbers { it != number or other == word }
    })
}

fn Numbering.new(corrected: [Text]) -> Numbering {
  claim is_numbering(result.numbers, result.corrected, corrected)

  var numbers = Map<Text, i32>(), numbered = List<i32>()
  for word in corrected {
    numbered.push(numbers.get_or_insert(word, i32(numbers.size)))
  }

  Numbering { numbers, corrected: numbered }
}

// A search for the linings-up that take at most `budget` changes.
type Search { captions: [Text], corrected: [Text], budget: Int }

// Whether a lining-up through this cell might keep to the budget, going by the lengths of the rest.
spec fn Search.matters(self, i: Int, j: Int) -> Bool {
  fewest(@captions, @corrected, i, j) + (@captions.size - i - (@corrected.size - j)).abs()
    <= @budget
}

// A cell is never too low, and it's exact if it matters.
spec fn Search.is_sound(self, i: Int, j: Int, cell: Int) -> Bool {
  exact = fewest(@captions, @corrected, i, j)
  if @matters(i, j) { cell == exact } else { cell >= exact }
}

spec fn Search.is_sound_strip(self, strip: Strip) -> Bool {
  strip.row <= @captions.size
    and strip.cells.size > 0
    and strip.first <= max(strip.row - (@budget + @captions.size - @corrected.size) / 2 - 1, 0)
    and (every j in strip.first..=@corrected.size { @is_sound(strip.row, j, strip.value(j)) })
    and (every j in strip.first + 1..=@corrected.size { strip.is_gentle(j) })
}

// Column `j` is sound from `row`, where it's `top`, for `height` rows down.
spec fn Search.is_sound_column(self, row: Int, height: Int, j: Int, top: Int, down: Steps) -> Bool {
  every depth in 0..=height { @is_sound(row + depth, j, top + down.total(depth)) }
}

fn Search.table(self, numbering: Numbering) -> Table {
  proved require @budget >= (@captions.size - @corrected.size).abs()
  proved require is_numbering(numbering.numbers, numbering.corrected, @corrected)
  claim @is_sound(@captions.size, @corrected.size, result.changes)

  var strips: List<Strip> = [Strip { row: 0, first: 0, cells: [0] }]
  var masks = List.filled(numbering.numbers.size, u32(0))
  while strips[strips.size - 1].row < @captions.size {
    strips.push(@strip_below(strips[strips.size - 1], numbering, edit masks))
  }

  Table { changes: strips[strips.size - 1].cell(@corrected.size), strips }
}

// Some rows of the table. `cells` has the last of them, which is `row`, from column `first` on.
// `rises` and `falls` have the steps down each of those columns.
type Strip {
  row: Size,
  first: Size,
  cells: List<i32>,
  rises: List<u32> = [],
  falls: List<u32> = [],
}

// Beyond the cells that were worked out, each word of the copy is taken to be added.
fn Strip.cell(self, j: Size) -> i32 {
  claim result == @value(j)

  at = min(j - @first, @cells.size - 1)
  @cells[at] + i32(j - @first - at)
}

spec fn Strip.value(self, j: Int) -> Int {
  beyond = j - @first - (@cells.size - 1)
  if beyond > 0 { @cells[@cells.size - 1] + beyond } else { @cells[j - @first] }
}

spec fn Strip.is_gentle(self, j: Int) -> Bool { -1 <= @value(j) - @value(j - 1) <= 1 }

// `masks` is only room to work in.
fn Search.strip_below(self, above: Strip, numbering: Numbering, edit masks: [u32]) -> Strip {
  proved require @budget >= (@captions.size - @corrected.size).abs()
  proved require is_numbering(numbering.numbers, numbering.corrected, @corrected)
  proved require above.row < @captions.size and @is_sound_strip(above)
  claim @is_sound_strip(result)

  height = min(strip_height, @captions.size - above.row)
  @mark(above.row, height, numbering, edit masks)

  // Outside these columns, the difference in length before and after a cell is over the budget.
  surplus = @captions.size - @corrected.size
  first: Size = max(above.row - (@budget + surplus) / 2 - 1, 0)
  last: Size = min(above.row + height + (@budget - surplus) / 2, @corrected.size)

  var column = Steps { rises: u32.max_value(), falls: 0 }, top = above.cell(first)
  var cells = List.filled(last - first + 1, top + i32(height))
  var rises = List.filled(cells.size, column.rises), falls = List.filled(cells.size, column.falls)
  proof @left_edge_is_sound(above.row, height, first, top, column)
  for j in first + 1..=last {
    invariant cells.size == last - first + 1 and top == above.value(j - 1)

    // `column` holds the whole of the last column, and `cells` just the foot of each.
    invariant @is_sound_column(above.row, height, j - 1, top, column)
    invariant cells[j - 1 - first] == top + column.total(height)
    invariant every at in 0..j - first { @is_sound(above.row + height, first + at, cells[at]) }
    invariant every at in 1..j - first { -1 <= cells[at] - cells[at - 1] <= 1 }

    next_top = above.cell(j)
    same = masks[numbering.corrected[@corrected.size - j]]
    (across, down) = column.next(same, next_top - top)
    proof @next_column_is_sound(above.row, height, j, same, top, column, next_top, across, down)
    cells[j - first] = cells[j - first - 1] + across.at(height - 1)
    (rises[j - first], falls[j - first]) = (down.rises, down.falls)
    (column, top) = (down, next_top)
  }

  Strip { row: above.row + height, first, cells, rises, falls }
}

spec fn has_bit(bits: u32, bit: Int) -> Bool { 0 <= bit < 32 and (bits >> bit) & 1 == 1 }

spec fn Search.is_mask(self, mask: u32, word: Text, row: Int, height: Int) -> Bool {
  every bit in 0..strip_height {
    has_bit(mask, bit) == (bit < height and @captions[@captions.size - 1 - row - bit] == word)
  }
}

// Gives each of the copy's words, by its number, a bit for each row of the strip that has it.
fn Search.mark(self, row: Size, height: Size, numbering: Numbering, edit masks: [u32]) {
  proved require height <= strip_height and row + height <= @captions.size
  proved require is_numbering(numbering.numbers, numbering.corrected, @corrected)
  require masks.size == numbering.numbers.size
  claim every word, number in numbering.numbers { @is_mask(masks[number], word, row, height) }

  masks.fill(0)
  for bit in 0..height {
    invariant every word, it in numbering.numbers { @is_mask(masks[it], word, row, bit) }

    number = numbering.numbers.get(@captions[@captions.size - 1 - row - bit]) else continue
    masks[number] |= u32(1) << bit
  }
}

// Neighboring cells differ by one at most, so two bits hold each of 32 such differences.
type Steps { rises: u32, falls: u32 }
  claim @rises & @falls == 0

spec fn Steps.step(self, bit: Int) -> Int {
  if has_bit(@rises, bit) { 1 } else if has_bit(@falls, bit) { -1 } else { 0 }
}

spec fn Steps.total(self, depth: Int) -> Int {
  if depth <= 0 { 0 } else { @total(depth - 1) + @step(depth - 1) }
}

// The rule of `fewest` for one row, counted from the cell that's diagonally before.
spec fn Steps.leads_to(self, same: u32, above: Int, across: Steps, down: Steps, bit: Int) -> Bool {
  over = if bit == 0 { above } else { across.step(bit - 1) }
  cell = min(if has_bit(same, bit) { 0 } else { 1 }, min(@step(bit), over) + 1)
  across.step(bit) == cell - @step(bit) and down.step(bit) == cell - over
}

inline fn Steps.at(self, bit: Int) -> i32 {
  claim result == @step(bit)

  i32((@rises >> bit) & 1) - i32((@falls >> bit) & 1)
}

// From the steps down one column, gives the steps across to the next, and the steps down that.
// `same` has the rows whose word is the next column's, and `above` is the step across over them.
inline fn Steps.next(self, same: u32, above: i32) -> (Steps, Steps) {
  proved require -1 <= above <= 1
  claim every bit in 0..strip_height { @leads_to(same, above, result.0, result.1, bit) }

  (rise, fall) = (if above > 0 { u32(1) } else { 0 }, if above < 0 { u32(1) } else { 0 })
  starts = same | fall

  // These cells equal the one that's diagonally before them. The sum's carry runs down the column.
  level = (((starts & @rises) +% @rises) ^ @rises) | starts | @falls
  across = Steps { rises: @falls | ~(level | @rises), falls: @rises & level }
  (rises, falls) = ((across.rises <<% 1) | rise, (across.falls <<% 1) | fall)
  (across, Steps { rises: falls | ~(level | rises), falls: rises & level })
}

// A strip's first column only counts removals. That's exact in column 0, and no other one matters.
proof fn Search.left_edge_is_sound(self, row: Int, height: Int, j: Int, top: Int, down: Steps) {
  require row >= 0 and 0 <= height <= strip_height and j >= 0
  require j == 0 or 2 * (row - j) > @budget + @captions.size - @corrected.size
  require @is_sound(row, j, top) and down.rises == u32.max_value()
  claim @is_sound_column(row, height, j, top, down) and down.total(height) == height

  if height > 0 {
    @left_edge_is_sound(row, height - 1, j, top, down)
    prove down.total(height) == height
  }
}

// A cell that matters gets its value from a neighbor that matters, so soundness carries across.
proof fn Search.next_column_is_sound(
  self,
  row: Int,
  height: Int,
  j: Int,
  same: u32,
  top: Int,
  column: Steps,
  next_top: Int,
  across: Steps,
  down: Steps,
) {
  require row >= 0 and 0 <= height <= strip_height and row + height <= @captions.size
  require 0 < j <= @corrected.size
  require every bit in 0..height {
    has_bit(same, bit)
      == (@captions[@captions.size - 1 - row - bit] == @corrected[@corrected.size - j])
  }

  require every bit in 0..height { column.leads_to(same, next_top - top, across, down, bit) }
  require @is_sound_column(row, height, j - 1, top, column) and @is_sound(row, j, next_top)
  claim @is_sound_column(row, height, j, next_top, down)
  claim if height > 0 {
    next_top + down.total(height) == top + column.total(height) + across.step(height - 1)
  }

  if height > 0 {
    @next_column_is_sound(row, height - 1, j, same, top, column, next_top, across, down)
  }
}
