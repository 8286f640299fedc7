// Puts wanted candidates in the very groups that the plain search in ./search would give them.
//
// That search splits families, deals the parts into chunks and merges what each chunk leaves. So
// its groups depend on where the chunks' edges fall, and that depends on the candidates that lose
// too. This follows the same course, but only through the chunks that hold a wanted candidate.
import parallel
import ./engine { Engine, Limits, Rows }
import ./family { Family }
import ./forecast { Forecast }
import ./lanes { lane_count }
import ./replay { Batch }
import ./scout { Scout }
import ./search { chunks_held }
import ./stems { Stems }
import ./weigh

// Candidates that are wanted for one of the fits, unless they fail too many rows.
pub data Target { fit: Size, family: Family }

// No allowance of failing rows is ever below `least_allowance`.
pub data Sift { scout: Scout, chunk_size: Size, fit_count: Size, least_allowance: Size = 0 }

// Returns the families of each fit.
pub fn Sift.run(self, targets: [Target], max_failures: Size) -> List<List<Family>> {
  start = Batch.of(@scout.plan, [family.every_candidate(@scout.plan.formula)])
  @sift(Chunk { batch: start, targets, first_row: 0, max_failures })
}

// A batch that has been through the rows before `first_row`, and the targets that it overlaps.
data Chunk { batch: Batch, targets: List<Target>, first_row: Size, max_failures: Size }

// What one call of `sift` has dealt out so far. Once the plain search has enough fits from earlier
// hands, it allows later ones only as many failing rows as the last of those fits has.
data Dealt {
  found: List<List<Family>>,
  waiting: List<Chunk> = [],
  max_failures: Size,
  earlier_hands: List<Family> = [],
  is_stale: Bool = false,  // whether `max_failures` has yet to take in all of the earlier hands
}

// A row that makes more chunks than this is split by way of stems.
const chunks_made_directly = 16

// If a block of rows makes more chunks than this, a shorter block is tried.
const chunks_tried_ahead = 6

const max_blocks_ahead = 2048

fn Sift.sift(self, chunk: Chunk) -> List<List<Family>> {
  var batch = copy chunk.batch, next = Batch.new(@scout.plan), engine = copy @scout.engine
  var dealt = Dealt { found: List.filled(@fit_count, []), max_failures: chunk.max_failures }
  var row = chunk.first_row
  var length = (chunk.first_row / 2).clamp(1, lane_count)
  var last_split = chunk.first_row
  var forecast: Forecast? = none
  row_count = @scout.samples.row_count()
  while row < row_count and batch.size() > 0 {
    if not (forecast is some(ahead) and row < ahead.end()) {
      forecast = @forecast(batch, row, row - last_split)
    }

    if forecast is some(ahead) {
      row = ahead.advance(@scout.plan, edit batch, row, chunk.max_failures)
      if row == ahead.end() or batch.size() == 0 { continue }
    }

    count = min(length, forecast?.rest_of_block(row) else row_count - row)
    rows = Rows { first: row, count, max_failures: chunk.max_failures }
    taken = @take_rows(edit engine, batch, rows, chunk.targets, edit dealt, edit next)
    if taken == 0 {
      length = max(count / 4, 1)
      continue
    }

    if next.size() > batch.size() { last_split = row }
    swap(edit batch, edit next)
    (row, length) = (row + taken, min(3 * length, lane_count))
  }

  @sift_waiting(edit dealt)
  for i in 0..batch.size() {
    target = chunk.targets.first_where(
      target => family.overlap(@scout.plan.formula, target.family, batch.family(i))
    ) else continue
    dealt.found[target.fit].push(copy batch.family(i))
  }

  for edit families in dealt.found {
    families = family.merge(@scout.plan.formula, replace(edit families, []))
  }

  take dealt.found
}

// The longer a batch has gone without being split, the farther ahead it's worth looking.
fn Sift.forecast(self, batch: Batch, row: Size, calm_rows: Size) -> Forecast? {
  if calm_rows < 2 * @chunk_size { return none }
  block_count =
    min(min(8 * calm_rows, @scout.samples.row_count() - row) / lane_count, max_blocks_ahead)
  if block_count == 0 { return none }
  Forecast.new(@scout.plan, @scout.samples, @scout.engine, batch, row, block_count)
}

// Takes the batch through some of these rows, and returns how many, which is only 0 if there were
// several. The parts are dealt out if there are enough, and any that aren't are left in `rest`.
fn Sift.take_rows(
  self,
  edit engine: Engine,
  batch: Batch,
  rows: Rows,
  targets: [Target],
  edit dealt: Dealt,
  edit rest: Batch,
) -> Size {
  chunk_count = if rows.count == 1 { chunks_made_directly } else { chunks_tried_ahead }
  limits = Limits { full: 2 * @chunk_size, max_parts: chunk_count * @chunk_size }
  taken = engine.try_rows(@scout.plan, @scout.samples, batch, rows, limits, edit rest)
  if taken > 0 and rest.size() >= limits.full {
    @deal(edit rest, Rows { ..rows, first: rows.first + taken - 1, count: 1 }, targets, edit dealt)
  }

  if taken > 0 or rows.count > 1 { return taken }
  @split_by_stems(edit engine, batch, rows, targets, edit dealt, edit rest)
  1
}

fn Sift.split_by_stems(
  self,
  edit engine: Engine,
  batch: Batch,
  row: Rows,
  targets: [Target],
  edit dealt: Dealt,
  edit rest: Batch,
) {
  // The plain search deals out a full hand as soon as it has one, and then any two chunks or more.
  (pair, hand) = (2 * @chunk_size, chunks_held * @chunk_size)
  wanted = targets.map(target => target.family)
  row_stems = stems.find(@scout.plan, @scout.samples, @scout.engine, batch, row, wanted, pair)
  total = row_stems.part_count()
  kept_from = if total % hand < pair { total - total % hand } else { total }
  var passed = 0
  rest.clear()
  row_stems.each_wanted_part(edit engine, (index, part, failures) => {
    rest.push(part, failures)
    if index < kept_from and ((index + 1) % pair == 0 or index + 1 == total) {
      @pass_hands(row_stems, passed, index - index % hand, edit dealt)
      passed = index - index % hand
      @deal(edit rest, row, targets, edit dealt)
    }
  })

  if rest.size() > 0 { @pass_hands(row_stems, passed, kept_from, edit dealt) }
}

fn Sift.pass_hands(self, row_stems: Stems, from: Size, to: Size, edit dealt: Dealt) {
  if from == to or dealt.max_failures == @least_allowance { return }
  all = replace(edit dealt.earlier_hands, []) + row_stems.between(@scout.engine, from, to)
  (dealt.earlier_hands, dealt.is_stale) = (family.merge(@scout.plan.formula, all), true)
}

fn Sift.allowance(self, edit dealt: Dealt) -> Size {
  if dealt.is_stale {
    finalists = @scout.finalists(dealt.earlier_hands, @fit_count, dealt.max_failures - 1)
    dealt.max_failures = weigh.last_failures(@scout, finalists, @fit_count) else dealt.max_failures
    dealt.is_stale = false
  }

  dealt.max_failures
}

// Moves the parts into chunks, and keeps those that have a target.
fn Sift.deal(self, edit parts: Batch, row: Rows, targets: [Target], edit dealt: Dealt) {
  for start in 0..parts.size() by @chunk_size {
    batch = parts.slice(start, min(start + @chunk_size, parts.size()))
    hull = batch.hull()
    held = targets.filter(target => {
      family.overlap(@scout.plan.formula, target.family, hull)
        and batch.overlaps(@scout.plan, target.family)
    })

    if held.is_empty() { continue }
    max_failures = @allowance(edit dealt)
    dealt.waiting.push(Chunk { batch, targets: held, first_row: row.first + 1, max_failures })
    if dealt.waiting.size == chunks_held { @sift_waiting(edit dealt) }
  }

  parts.clear()
}

fn Sift.sift_waiting(self, edit dealt: Dealt) {
  for found in take parallel.map(dealt.waiting, chunk => @sift(chunk)) {
    for fit, families in take found { dealt.found[fit].append(families) }
  }

  dealt.waiting.clear()
}
