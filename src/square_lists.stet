// Which lists of species a square's counts were entered under. coverage.stet goes by these to say
// which species each count covers.
import ./fieldwork { Fieldwork }
import ./survey { ListId, Period }

// The list that a visit's count was entered under. In a trend, that's `paired_with` the list of the
// other season's count.
pub data VisitLists { list: ListId, paired_with: ListId? = none }

// The same for both of a square's visits. One that isn't in the averages has none.
pub data SquareLists { early: VisitLists?, late: VisitLists? }

pub fn SquareLists.of(survey: Str, work: Fieldwork) -> SquareLists {
  SquareLists { early: lists_of(survey, work, :early), late: lists_of(survey, work, :late) }
}

fn lists_of(survey: Str, work: Fieldwork, period: Period) -> VisitLists? {
  if not work.is_counted(period) { return none }
  VisitLists { list: (Text(survey), try work.visit(period)?.list_number) }
}

// Keeps just the visits that the other season has too.
pub fn SquareLists.paired_with(self, other: SquareLists) -> SquareLists {
  claim is_pair_of(result.early, @early, other.early) and is_pair_of(result.late, @late, other.late)

  SquareLists { early: pair(@early, other.early), late: pair(@late, other.late) }
}

fn pair(one: VisitLists?, other: VisitLists?) -> VisitLists? {
  VisitLists { list: try one?.list, paired_with: try other?.list }
}

spec fn is_pair_of(paired: VisitLists?, one: VisitLists?, other: VisitLists?) -> Bool {
  if one is none or other is none { return paired is none }
  paired?.list == one?.list and paired?.paired_with == other?.list
}

// Whether neither visit is in the averages.
pub fn SquareLists.is_empty(self) -> Bool { @early is none and @late is none }

pub spec fn SquareLists.is_counted_in(self, work: Fieldwork) -> Bool {
  (@early is none or work.is_counted(:early)) and (@late is none or work.is_counted(:late))
}

pub fn VisitLists.has_any_of(self, lists: Set<ListId>) -> Bool {
  lists.has(@list) or (@paired_with is some(other) and lists.has(other))
}

pub fn SquareLists.has_any_of(self, lists: Set<ListId>) -> Bool {
  (@early is some(early) and early.has_any_of(lists))
    or (@late is some(late) and late.has_any_of(lists))
}
