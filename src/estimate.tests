import time
import ./coverage { Coverage }
import ./fieldwork { Actor, Fieldwork }
import ./group { max_group_size }
import ./square_lists { SquareLists }
import ./tally { Tally }
import ./visit { Count, Counted, Reason, Report, Visit }

type Seen = birds(Count) | nothing | missed | unreported

fn visit(seen: Seen) -> Visit? {
  var counted = Counted { date: time.date(Moment.epoch()), counts: Map() }
  match seen {
    :birds(count) => counted.counts["coot"] = count
    :nothing => {}
    :missed => return Visit {
      observer: "ann",
      outcome: Report.missed(Reason { reason: "fog" })
        .outcome(Actor { id: "ann", is_organizer: false }),
    }
    :unreported => return none
  }

  Visit { observer: "ann", outcome: :counted(counted) }
}

fn tally_of(squares: [(Seen, Seen)]) -> Tally {
  var tally = Tally()
  for (early, late) in squares {
    work = Fieldwork { early: visit(early), late: visit(late) }
    tally.add(work, SquareLists.of("s", work), Coverage())
  }

  tally
}

fn Estimate.add_coots(edit self, size: GroupSize, tally: Tally) {
  @add_group(size, tally.squares_with("coot", Coverage()), tally.half_birds("coot"))
}

fn average(squares: [(Seen, Seen)]) -> Birds? {
  var estimate = Estimate {}
  estimate.add_coots(100, tally_of(squares))
  estimate.per_square()
}

test "finding nothing counts as zero, and a missed visit is left out" {
  expect average([(:birds(5), :nothing)]) == 2.5
  expect average([(:birds(5), each(:missed, :unreported))]) == 5
  expect average([(:birds(6), :birds(6)), (:missed, :nothing)]) == 3
  expect average([(:birds(6), :birds(6)), (:missed, :unreported)]) == 6
  expect average([(:nothing, :missed)]) == 0
  expect average([(:missed, :missed)]) is none
}

test "more volunteers at the lakes give the lakes no more weight" {
  lake: (Seen, Seen) = (:birds(50), :birds(50))
  var estimate = Estimate {}
  estimate.add_coots(10, tally_of(List.filled(each(1, 10), lake)))
  estimate.add_coots(90, tally_of([(:nothing, :nothing)]))
  estimate.add_coots(900, tally_of([]))
  expect estimate.total == 500 and estimate.per_square() == 5
}

test "an average is no more than the largest count" (squares: List<(Seen, Seen)>) {
  counts = squares
    .flat_map(((early, late)) => [early, late])
    .map(seen => if seen is :birds(n) { n } else { 0 })
  if average(squares) is some(mean) { expect 0 <= mean.units <= 10_000 * (counts.max() else 0) }
}

test "the largest counts on the largest map fit" {
  most: (Seen, Seen) = (:birds(1_000_000), :birds(1_000_000))
  tally = tally_of(List.filled(max_group_size, most))
  var estimate = Estimate {}
  for _ in 0..5_000 { estimate.add_coots(max_group_size, tally) }
  expect estimate.per_square() == 1_000_000
}
