// The organizers' report: weighted counts, and the gaps in what they cover.
part report_spec

import error
import json { Json }
import unicode
import server/http
import ./coverage { Coverage }
import ./estimate { Birds, Estimate }
import ./fieldwork { Fieldwork }
import ./gaps { Gap, Shortfall, Unlisted }
import ./group { Group, GroupKey }
import ./square_lists { SquareLists }
import ./state { State }
import ./survey { Survey }
import ./tally { Tally, twice_average }

// Narrows the report or the trend to one region, one habitat or both.
pub data Scope is http.Query { region: Text?, habitat: Text? }

pub fn Scope.has(self, group: Group) -> Bool {
  matches(@region, group.region) and matches(@habitat, group.habitat)
}

// An empty report for a misspelled region would look like one with no gaps.
pub fn Scope.check_matches(self, groups: [(GroupKey, Group)]) {
  if groups.is_empty() and self != Scope { region: none, habitat: none } {
    fail error.not_found("no group has that region and habitat")
  }
}

fn matches(wanted: Text?, name: Str) -> Bool {
  unicode.name_key(wanted else return true) == unicode.name_key(name)
}

// `map_squares_covered` are those of the groups that have counts.
pub data Results {
  map_squares: Int,
  map_squares_covered: Int,
  species: List<SpeciesResult>,
  groups: List<GroupResult>,
  gaps: List<Gap>,
}

pub Results is Json

// The figures are for `map_squares_covered`, which are those of the groups with a count that covers
// this species.
pub data SpeciesResult { name: Text, per_square: Birds?, total: Birds?, map_squares_covered: Int }
pub SpeciesResult is Json { writes_null = true }

pub data GroupResult is Json {
  region: Text,
  habitat: Text,
  map_squares: Int,
  target: Int,
  squares_counted: Int,
}

pub fn results(state: State, survey_id: Str, scope: Scope, now: Moment) -> Results {
  claim if succeeds {
    groups = groups_in(state, survey_id, scope)
    state.surveys.row(survey_id) is some(survey)
      and has_right_figures(
        result,
        state,
        Coverage.of(state, [survey_id], survey.species_names()),
        survey,
        groups,
      )
      and names_every_gap(result.gaps, state, groups)
      and names_every_strike(result.gaps, state, groups)
  }

  survey = state.survey(survey_id)
  groups = groups_in(state, survey_id, scope)
  scope.check_matches(groups)
  coverage = Coverage.of(state, [survey_id], survey.species_names())
  gather(state, survey, coverage, groups, now)
}

pub fn groups_in(state: State, survey_id: Str, scope: Scope) -> List<(GroupKey, Group)> {
  claim result.all_distinct(it => it.0)
  claim every (key, group) in result {
    key.0 == survey_id and state.groups.row(key) == group and scope.has(group)
  }

  claim every key: GroupKey {
    if key.0 == survey_id and state.groups.row(key) is some(group) and scope.has(group) {
      result.has((key, group))
    }
  }

  state.groups.all().under(survey_id).to_list().filter(it => scope.has(it.1))
}

fn gather(
  state: State,
  survey: Survey,
  coverage: Coverage,
  groups: [(GroupKey, Group)],
  now: Moment,
) -> Results {
  claim has_right_figures(result, state, coverage, survey, groups)
  claim names_every_gap(result.gaps, state, groups)
  claim names_every_strike(result.gaps, state, groups)

  var estimates = List.filled(survey.species.size, Estimate {})
  var listed = List<GroupResult>(), all_gaps = List<Gap>()
  for done, (key, group) in groups {
    invariant listed.sum(it => if it.squares_counted > 0 { it.map_squares } else { 0 })
      == covered(state, groups[..done])
    invariant estimates.size == survey.species.size
    invariant every at, estimate in estimates {
      estimate.map_squares == covered_for(state, coverage, groups[..done], survey.species[at])
        and is_total(estimate.total, state, coverage, groups[..done], survey.species[at])
    }

    invariant names_every_gap(all_gaps, state, groups[..done])
    invariant names_every_strike(all_gaps, state, groups[..done])

    Review { tally, short, unlisted } = review_sample(state, key, survey, coverage, now)
    add_to_each(edit estimates, survey, group, tally, coverage)
    all_gaps.append(gaps.in_group(group, tally.squares_counted(), short, unlisted))
    listed.push(GroupResult {
      region: group.region,
      habitat: group.habitat,
      map_squares: group.size,
      target: group.target,
      squares_counted: tally.squares_counted(),
    })
  }

  Results {
    map_squares: listed.sum(it => it.map_squares),
    map_squares_covered: listed.sum(it => if it.squares_counted > 0 { it.map_squares } else { 0 }),
    species: List.filled_by(
      estimates.size,
      at => species_result(survey.species[at], estimates[at]),
    ),
    groups: listed,
    gaps: all_gaps,
  }
}

fn add_to_each(
  edit estimates: List<Estimate>,
  survey: Survey,
  group: Group,
  tally: Tally,
  coverage: Coverage,
) {
  require estimates.size == survey.species.size
  claim estimates.size == (old estimates).size
  claim every at, estimate in estimates {
    was = (old estimates)[at]
    squares = tally.squares_with(survey.species[at], coverage)
    added = weigh(group.size, tally.half_birds(survey.species[at]), squares)
    estimate.map_squares == was.map_squares + (if squares > 0 { group.size } else { 0 })
      and 0 <= estimate.total.units - was.total.units - added <= 1
  }

  for at, name in survey.species {
    estimates[at].add_group(group.size, tally.squares_with(name, coverage), tally.half_birds(name))
  }
}

// What a group's drawn squares come to. `short` has each shortfall, with its square's code.
data Review { tally: Tally, short: List<(Shortfall, Text)>, unlisted: Unlisted }

// This takes in the replaced squares too, so that a count made before a refusal still stands.
fn review_sample(
  state: State,
  group: GroupKey,
  survey: Survey,
  coverage: Coverage,
  now: Moment,
) -> Review {
  claim is_tally_of(result.tally, coverage, state, group, state.sample_size(group))
  claim every rank in 0..state.sample_size(group) {
    if lacks_count(work_at(state, group, rank)) {
      result.short.any(it => code_at(state, group, rank) == it.1)
    }
  }

  claim every rank in 0..state.sample_size(group) {
    every kind: Shortfall {
      if is_strike(kind, work_at(state, group, rank)) {
        result.short.any(it => it.0 == kind and code_at(state, group, rank) == it.1)
      }
    }
  }

  var tally = Tally(), short = List<(Shortfall, Text)>(), partly_covered = List<Text>()
  for done, (id, square) in state.drawn_squares(group) {
    invariant is_tally_of(tally, coverage, state, group, done)
    invariant every rank in 0..done {
      if lacks_count(work_at(state, group, rank)) {
        short.any(it => code_at(state, group, rank) == it.1)
      }
    }

    invariant every rank in 0..done {
      every kind: Shortfall {
        if is_strike(kind, work_at(state, group, rank)) {
          short.any(it => it.0 == kind and code_at(state, group, rank) == it.1)
        }
      }
    }

    work = state.fieldwork_at(id)
    lists = SquareLists.of(id.0, work)
    tally.add(work, lists, coverage)
    if coverage.leaves_out_any(lists) { partly_covered.push(square.code) }
    for kind in gaps.shortfalls(work, survey, now) { short.push((kind, square.code)) }
  }

  left_out = survey.species.filter(name => tally.leaves_out(name, coverage)).map(name => Text(name))
  Review { tally, short, unlisted: Unlisted { squares: partly_covered, species: left_out } }
}

fn species_result(name: Str, estimate: Estimate) -> SpeciesResult {
  per_square = estimate.per_square()
  SpeciesResult {
    name,
    per_square,
    total: per_square.map(_ => estimate.total),
    map_squares_covered: estimate.map_squares,
  }
}
