// Lines up two sequences of rows by their order and running balances.
//
// Both sequences keep their order, blocks never go back, and each Tie holds. Of the ways to do
// that, the one with the least Cost wins.
import time { Date }
import ./blocks { Blocks }
import ./rows { Key, Row }
import ./signs { Neighbors }

// How firmly a row is tied to the one before it, from least to most.
pub type Tie =
  | loose
  | by_balance  // Rows may come between the two, but a gap may not.
  | direct      // Some download shows that nothing comes between them.

// `block` is the first day of the block that has the row's date.
pub data Link { key: Key, block: Date, tie: Tie }

pub fn Tie.firmer(self, other: Tie) -> Tie {
  if Int(self) < Int(other) { other } else { self }
}

pub fn count_gaps(links: [Link]) -> Int {
  var gaps = 0
  for at in 1..links.size {
    if not links[at].key.follows(links[at - 1].key) { gaps += 1 }
  }

  gaps
}

// Which sequence the next row comes from.
pub type Step = left | right | both

// Compared in this order, so a row is never repeated to close a gap, nor put out of date order by
// more than the leeway. Of the orders that add up equally well, the closest to date order wins.
pub data Cost { rows: Int = 0, days_past_leeway: Int = 0, gaps: Int = 0, days_back: Int = 0 }
pub Cost is Ordered

// A step, and the index in each sequence of the first row that hadn't been taken before it.
pub data Move { step: Step, left: Int, right: Int }

pub data Alignment { moves: List<Move>, cost: Cost }

// The sequences can't both be right. These are the indexes of the rows where they part ways, or
// of a sequence's last row if it has run out by then.
pub data Clash { left: Int, right: Int }

// How many rows have been taken from each sequence, and by which step the latest was.
data Position { left: Int, right: Int, step: Step? }

// `estimate` adds the fewest rows that can still be to come.
data Candidate { position: Position, previous_step: Step?, cost: Cost, estimate: Cost }

// For each index of each sequence, how many rows from there on have a match in the other. This
// keeps the search short even if no rows are tied, as when a profile names the wrong column.
data Outlook { left: List<Int>, right: List<Int> }

// The moves take each row of both sequences once and in order, and each of them is allowed.
pub spec fn is_alignment(moves: [Move], left: [Link], right: [Link]) -> Bool {
  leads_to(moves, left.size, right.size)
    and taken_before(moves, 0, left.size, right.size) == (0, 0)
    and every move in moves {
      is_allowed(move.step, left.get(move.left), right.get(move.right))
    }
}

// Each move starts where the one before it ended, and the last has taken this many rows.
pub spec fn leads_to(moves: [Move], left: Int, right: Int) -> Bool {
  every at, move in moves {
    taken_before(moves, at + 1, left, right)
      == (move.left + move.step.left_rows(), move.right + move.step.right_rows())
  }
}

pub spec fn taken_before(moves: [Move], at: Int, left: Int, right: Int) -> (Int, Int) {
  if moves.get(at) is some(move) { (move.left, move.right) } else { (left, right) }
}

// Two rows are only merged if they have the same date, amount and balance. A row never goes between
// two that the other sequence shows side by side, nor ahead of a row of an earlier block.
pub spec fn is_allowed(step: Step, left: Link?, right: Link?) -> Bool {
  match (step, left, right) {
    (:both, some(a), some(b)) => {
      a.key.date == b.key.date and a.key.amount == b.key.amount and a.key.balance == b.key.balance
    }
    (:left, some(taken), some(waiting)) | (:right, some(waiting), some(taken)) => {
      waiting.tie != :direct and taken.block <= waiting.block
    }
    (:left, some(_), none) | (:right, none, some(_)) => true
    else => false
  }
}

// `neighbors` are tied though they don't add up. That's only within a block, since tied rows on
// either side of another download's could make the two disagree.
pub fn links_of(
  download: [Row],
  calendar: Blocks,
  neighbors: Neighbors = Neighbors.unknown(),
) -> List<Link> {
  List.filled_by(download.size, at => {
    key = download[at].key()
    block = calendar.start_of(key.date)
    is_tied = download.get(at - 1)?.key() is some(previous)
      and (key.follows(previous)
        or (neighbors.has(previous, key) and calendar.start_of(previous.date) == block))
    Link { key, block, tie: if is_tied { :direct } else { :loose } }
  })
}

// `leeway` is how many days the dates may step back in order to close a gap.
//
// This is an A* search. Ties leave few choices, so it usually visits each row about once.
pub fn align(left: [Link], right: [Link], leeway: Int = 0) -> Alignment {
  claim if succeeds { is_alignment(result.moves, left, right) }

  outlook = Outlook { left: shareable_from(left, right), right: shareable_from(right, left) }
  var previous_steps = Map<Position, Step?>(), queue = Heap<Candidate>()
  var clash: Clash? = none, clash_progress = (0, 0)
  start = Position { left: 0, right: 0, step: none }
  queue.push(
    Candidate { position: start, previous_step: none, cost: Cost {}, estimate: Cost {} },
    is_better,
  )

  while queue.pop(is_better) is some(candidate) {
    invariant every queued in queue.items() {
      is_on_the_way(queued.position, queued.previous_step, left, right)
    }

    invariant every visited, step in previous_steps { is_on_the_way(visited, step, left, right) }

    at = candidate.position
    if previous_steps.has(at) { continue }
    previous_steps[at] = candidate.previous_step
    if at.left == left.size and at.right == right.size {
      return Alignment {
        moves: moves_to(at, previous_steps, proof_only(left), proof_only(right)),
        cost: candidate.cost,
      }
    }

    (next_left, next_right) = (left.get(at.left), right.get(at.right))
    var is_stuck = true
    for step in Step.all {
      if not can_take(step, next_left, next_right) { continue }

      next = candidate.after(step, left, right, outlook, leeway)
      is_gap = next.cost.gaps > candidate.cost.gaps
      if is_gap and (next_left?.tie == :by_balance or next_right?.tie == :by_balance) { continue }

      queue.push(next, is_better)
      is_stuck = false
    }

    // The attempt that matched the most rows shows best where the two differ.
    progress = (at.left + at.right - candidate.cost.rows, candidate.cost.rows)
    if is_stuck and progress >= clash_progress {
      clash = Clash { left: min(at.left, left.size - 1), right: min(at.right, right.size - 1) }
      clash_progress = progress
    }
  }

  fail clash else panic("a search that doesn't reach the end gets stuck somewhere")
}

fn shareable_from(links: [Link], others: [Link]) -> List<Int> {
  keys = Set.of(others.map(link => link.key))
  var counts = List.filled(links.size + 1, 0)
  for at, link in reverse links {
    counts[at] = counts[at + 1] + if keys.has(link.key) { 1 } else { 0 }
  }

  counts
}

fn can_take(step: Step, left: Link?, right: Link?) -> Bool {
  match step {
    :left => left is some(link) and can_precede(link, right)
    :right => right is some(link) and can_precede(link, left)
    :both => left is some(a) and right is some(b) and a.key == b.key
  }
}

fn can_precede(link: Link, other: Link?) -> Bool {
  waiting = other else return true
  waiting.tie is not :direct and link.block <= waiting.block
}

// Among equals, the left sequence goes first.
fn is_better(a: Candidate, b: Candidate) -> Bool {
  (a.estimate, -a.position.left, -a.position.right)
    < (b.estimate, -b.position.left, -b.position.right)
}

fn Candidate.after(
  self,
  step: Step,
  left: [Link],
  right: [Link],
  outlook: Outlook,
  leeway: Int,
) -> Candidate {
  position = Position {
    left: @position.left + step.left_rows(),
    right: @position.right + step.right_rows(),
    step,
  }

  taken = position.latest(left, right) else panic("a step takes a row")
  var cost = Cost { ..@cost, rows: @cost.rows + 1 }
  if @position.latest(left, right) is some(previous) {
    days_back = max(time.days_between(taken.date, previous.date), 0)
    cost.days_back += days_back
    cost.days_past_leeway += max(days_back - leeway, 0)
    if not taken.follows(previous) { cost.gaps += 1 }
  }

  most_shared = min(outlook.left[position.left], outlook.right[position.right])
  to_come = left.size - position.left + right.size - position.right - most_shared
  Candidate {
    position,
    previous_step: @position.step,
    cost,
    estimate: Cost { ..cost, rows: cost.rows + to_come },
  }
}

pub fn Step.left_rows(self) -> Int {
  if self is :right { 0 } else { 1 }
}

pub fn Step.right_rows(self) -> Int {
  if self is :left { 0 } else { 1 }
}

fn Position.latest(self, left: [Link], right: [Link]) -> Key? {
  match try @step {
    :left | :both => left[@left - 1].key
    :right => right[@right - 1].key
  }
}

// The step to this position is allowed, and so is the one before it.
spec fn is_on_the_way(at: Position, previous: Step?, left: [Link], right: [Link]) -> Bool {
  is_reached(at.left, at.right, at.step, left, right)
    and if at.step is some(step) {
      is_reached(at.left - step.left_rows(), at.right - step.right_rows(), previous, left, right)
    }
}

spec fn is_reached(lefts: Int, rights: Int, by: Step?, left: [Link], right: [Link]) -> Bool {
  step = by else return lefts == 0 and rights == 0
  is_allowed(step, left.get(lefts - step.left_rows()), right.get(rights - step.right_rows()))
}

fn moves_to(
  end: Position,
  previous_steps: Map<Position, Step?>,
  left: ProofOnly<[Link]>,
  right: ProofOnly<[Link]>,
) -> List<Move> {
  proved require end.left == left.size and end.right == right.size and previous_steps.has(end)
  proved require every visited, step in previous_steps { is_on_the_way(visited, step, left, right) }
  claim is_alignment(result, left, right)

  var moves = List<Move>(), at = end
  while at.step is some(step) {
    invariant is_reached(at.left, at.right, at.step, left, right)
    invariant leads_to(moves.reversed(), left.size, right.size)
    invariant taken_before(moves.reversed(), 0, left.size, right.size) == (at.left, at.right)
    invariant every move in moves {
      is_allowed(move.step, left.get(move.left), right.get(move.right))
    }

    previous = previous_steps.get(at) else panic("each position on the way was visited")
    at = Position {
      left: at.left - step.left_rows(),
      right: at.right - step.right_rows(),
      step: previous,
    }

    moves.push(Move { step, left: at.left, right: at.right })
  }

  moves.reverse()
  moves
}
