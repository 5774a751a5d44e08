// Says what a group's figures leave out, and why.
import json { Json }
import ./fieldwork { Fieldwork }
import ./group { Group }
import ./survey { Period, Survey, Window }
import ./visit { Visit }

// Why a sample square lacks a count.
pub table Shortfall | words: Str {
  unclaimed         | "no volunteer"
  early_missed      | "a missed early visit, which is left out of the averages"
  late_missed       | "a missed late visit, which is left out of the averages"
  early_struck      | "an early count that was struck out of the averages"
  late_struck       | "a late count that was struck out of the averages"
  early_awaited     | "an early visit still to be reported"
  late_awaited      | "a late visit still to be reported"
  access_problem    | "an access problem"
}

table of_visit(period: Period, is_missed: Bool) -> Shortfall {
  :early | true  => :early_missed
  :late  | true  => :late_missed
  :early | false => :early_awaited
  :late  | false => :late_awaited
}

table of_strike(period: Period) -> Shortfall {
  :early => :early_struck
  :late  => :late_struck
}

spec fn was_missed(visit: Visit?, window: Window, now: Moment) -> Bool {
  match visit {
    some(reported) => reported.outcome is :missed(_)
    none => survey.has_ended(window.last, now)
  }
}

pub fn shortfalls(work: Fieldwork, of: Survey, now: Moment) -> List<Shortfall> {
  // No square that lacks a count goes unmentioned.
  claim result.is_empty()
    == (work.is_counted(:early) and work.is_counted(:late) and work.problem is none)

  // A visit that was made, even one that found nothing, is never called missed or awaited.
  claim every period: Period {
    if work.is_counted(period) {
      not result.has(of_visit(period, true)) and not result.has(of_visit(period, false))
    }
  }

  // Once a visit is reported, what was missed doesn't depend on who has the square, if anyone.
  claim if work.problem is none and (work.early is not none or work.late is not none) {
    result.has(:early_missed) == was_missed(work.early, of.early, now)
      and result.has(:late_missed) == was_missed(work.late, of.late, now)
  }

  // A count that was struck out is named, whatever has become of its square.
  claim result.has(:early_struck) == work.is_struck(:early)
  claim result.has(:late_struck) == work.is_struck(:late)

  var found = Period.all.filter(period => work.is_struck(period)).map(period => of_strike(period))
  if work.problem is not none { return found[..] + [:access_problem] }

  is_vacant = work.needs_volunteer()
  if is_vacant and work.early is none and work.late is none { return [:unclaimed] }

  if is_vacant { found.push(:unclaimed) }
  for period in Period.all {
    if work.is_counted(period) or work.is_struck(period) { continue }
    is_missed = work.visit(period) is not none or survey.has_ended(of.window(period).last, now)
    if is_missed or not is_vacant { found.push(of_visit(period, is_missed)) }
  }

  found
}

// `squares` has the codes of those concerned, unless the gap is about the group as a whole. Only
// `species_unlisted` has `species`.
pub data Gap is Json {
  region: Text,
  habitat: Text,
  kind: Text,
  message: Text,
  squares: List<Text>,
  species: List<Text>? = none,
}

// A group's squares where a visit is left out for a species that it doesn't cover, by their codes,
// and those species.
pub data Unlisted { squares: List<Text>, species: List<Text> }

// `counted` is how many of the group's squares have a count, and `short` has each shortfall of a
// drawn square, with that square's code.
pub fn in_group(
  group: Group,
  counted: Int,
  short: [(Shortfall, Text)],
  take unlisted: Unlisted,
) -> List<Gap> {
  claim every it in result { it.region == group.region and it.habitat == group.habitat }
  claim (counted == 0) == result.any(it => it.kind == "no_counts")
  claim every (kind, code) in short {
    any it in result { it.kind == kind.name and it.squares.has(code) }
  }

  var gaps = List<Gap>()
  if counted == 0 {
    left_out = group.size.with_noun("map square", "map squares")
    gaps.push(
      gap(group, "no_counts", "nothing is counted, so the estimates leave out its {left_out}")
    )
  }

  unreplaced = short.count(((kind, _)) => kind is :access_problem) - (group.size - group.target)
  if unreplaced > 0 {
    gaps.push(
      gap(
        group,
        "no_reserves",
        "the reserves have run out, so the sample is {unreplaced} short of its target",
      )
    )
  }

  for kind in Shortfall.all {
    codes = short.filter(it => it.0 == kind).map(it => it.1)
    if codes.is_empty() { continue }
    words = "{codes.size.with_noun("square has", "squares have")} {kind.words}"
    gaps.push(Gap { ..gap(group, kind.name, words), squares: codes })
  }

  if not unlisted.squares.is_empty() { gaps.push(unlisted_gap(group, unlisted)) }
  gaps
}

// `paired` is how many of the group's squares have a pair, and `unpaired` has the codes of those
// that have a count but no pair.
pub fn in_trend(group: Group, paired: Int, unpaired: [Text], take unlisted: Unlisted) -> List<Gap> {
  var gaps = List<Gap>()
  if paired == 0 {
    left_out = group.size.with_noun("map square", "map squares")
    words = "no visit is counted in both seasons, so the trend leaves out its {left_out}"
    gaps.push(gap(group, "no_pairs", words))
  }

  if not unpaired.is_empty() {
    squares = unpaired.size.with_noun("square has", "squares have")
    words = "{squares} a count, but no visit that's counted in both seasons"
    gaps.push(Gap { ..gap(group, "unpaired", words), squares: copy unpaired })
  }

  if not unlisted.squares.is_empty() { gaps.push(unlisted_gap(group, unlisted)) }
  gaps
}

fn unlisted_gap(group: Group, take unlisted: Unlisted) -> Gap {
  Unlisted { squares, species } = take unlisted
  counted = squares.size.with_noun("square has", "squares have")
  names = species.size.with_noun("species", "species")
  words = "{counted} a visit that's left out for {names} not listed when it was counted"
  Gap { ..gap(group, "species_unlisted", words), squares, species }
}

fn gap(group: Group, kind: Str, words: Str) -> Gap {
  Group { region, habitat, .. } = group
  Gap { region, habitat, kind, message: "{region}, {habitat}: {words}.", squares: [] }
}
