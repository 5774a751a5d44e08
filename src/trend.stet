// The organizers' trend: how the birds have changed since an earlier season, and the gaps in what
// that covers.
part trend_spec

import error
import json { Json }
import unicode
import ./change { Change, Percent }
import ./coverage { Coverage }
import ./estimate { Birds }
import ./fieldwork { Fieldwork }
import ./gaps { Gap, Unlisted }
import ./group { Group, GroupKey, SquareId }
import ./pairs { Pairs }
import ./report { Scope }
import ./square_lists { SquareLists }
import ./state { State }
import ./survey { ListId, Survey }

// `since` is the earlier season's id. `map_squares_covered` are those of the groups that have a
// pair.
pub data Trend is Json {
  since: Text,
  map_squares: Int,
  map_squares_covered: Int,
  species: List<SpeciesTrend>,
  groups: List<GroupTrend>,
  gaps: List<Gap>,
}

// The figures are for `map_squares_covered`, which are those of the groups with a pair that covers
// this species.
pub data SpeciesTrend {
  name: Text,
  before: Birds? = none,
  after: Birds? = none,
  change_percent: Percent? = none,
  squares_found: Int? = none,
  map_squares_covered: Int = 0,
}

pub SpeciesTrend is Json { writes_null = true }

pub data GroupTrend is Json {
  region: Text,
  habitat: Text,
  map_squares: Int,
  target: Int,
  squares_paired: Int,
}

// Compares a survey with the season before it, or with the earlier one whose id is `since`.
pub fn compare(state: State, survey_id: Str, since: Text?, scope: Scope) -> Trend {
  claim if succeeds {
    groups = report.groups_in(state, survey_id, scope)
    state.surveys.row(result.since) is some(earlier)
      and state.surveys.row(survey_id) is some(survey)
      and has_sound_figures(
        result,
        state,
        coverage_of(state, [result.since, survey_id], match_species(earlier, survey)),
        survey_id,
        earlier,
        groups,
      )
  }

  later = state.survey(survey_id)
  earlier_id = state.earlier_seasons(survey_id).first_where(id => since is none or since == id)
    else fail error.not_found("the survey has no such earlier season")
  groups = report.groups_in(state, survey_id, scope)
  scope.check_matches(groups)
  species = match_species(state.survey(earlier_id), later)
  coverage = coverage_of(state, [earlier_id, survey_id], species)
  gather(state, earlier_id, survey_id, species, coverage, groups)
}

// A species of the later season, and how the earlier one spelled it, if it listed it at all.
data Species { name: Text, earlier_name: Text? }

fn match_species(earlier: Survey, later: Survey) -> List<Species> {
  claim every it in result {
    match it.earlier_name {
      some(spelling) => unicode.name_key(spelling) == unicode.name_key(it.name)
        and any listed in earlier.species { listed == spelling }
      none => not lists(earlier, it.name)
    }
  }

  by_key = earlier.spellings_by_key()
  later.species.map(name => Species { name, earlier_name: by_key.get(unicode.name_key(name)) })
}

// Looks for the species that both seasons list, under both of their spellings.
fn coverage_of(state: State, seasons: [Text], species: [Species]) -> Coverage {
  claim every it in species {
    if it.earlier_name is some(spelling) {
      result.is_right(state, seasons, spelling) and result.is_right(state, seasons, it.name)
    }
  }

  var names = Set<Text>()
  for done, it in species {
    invariant every seen in species[..done] {
      if seen.earlier_name is some(spelling) { names.has(spelling) and names.has(seen.name) }
    }

    names.add(it.earlier_name else continue)
    names.add(it.name)
  }

  Coverage.of(state, seasons, names)
}

fn gather(
  state: State,
  since: Str,
  survey_id: Str,
  species: [Species],
  coverage: Coverage,
  groups: [(GroupKey, Group)],
) -> Trend {
  proved require every (key, _) in groups { key.0 == survey_id }
  proved require every it in species {
    if it.earlier_name is some(spelling) { is_alike(coverage, spelling, it.name) }
  }

  claim result.since == since and result.species.size == species.size
  claim result.map_squares_covered == covered(state, since, groups)
  claim every at, it in result.species {
    it.name == species[at].name and match species[at].earlier_name {
      some(spelling) => is_over(it, covered_for(state, coverage, since, groups, it.name))
        and (is_flat(it) or not is_steady(state, coverage, since, survey_id, spelling, it.name))
      none => is_over(it, 0)
    }
  }

  later_names = Map.of_pairs(species.filter_map(it => (try it.earlier_name, it.name)))
  var totals = List.filled(species.size, Total {})
  var listed = List<GroupTrend>(), all_gaps = List<Gap>()
  for done, (key, group) in groups {
    invariant listed.sum(it => if it.squares_paired > 0 { it.map_squares } else { 0 })
      == covered(state, since, groups[..done])
    invariant every at, total in totals {
      match species[at].earlier_name {
        some(spelling) => total.change.map_squares
            == covered_for(state, coverage, since, groups[..done], species[at].name)
          and (total.change.is_flat()
            or not is_steady(state, coverage, since, survey_id, spelling, species[at].name))
        none => total.change.map_squares == 0
      }
    }

    Pairing { paired, unpaired, unlisted } =
      pair_sample(state, since, key, species, coverage, later_names)
    add_to_each(edit totals, species, group, paired, coverage)
    all_gaps.append(gaps.in_trend(group, paired.after.squares_counted(), unpaired, unlisted))
    listed.push(GroupTrend {
      region: group.region,
      habitat: group.habitat,
      map_squares: group.size,
      target: group.target,
      squares_paired: paired.after.squares_counted(),
    })
  }

  Trend {
    since,
    map_squares: listed.sum(it => it.map_squares),
    map_squares_covered: listed.sum(it => if it.squares_paired > 0 { it.map_squares } else { 0 }),
    species: List.filled_by(species.size, at => species_trend(species[at].name, totals[at])),
    groups: listed,
    gaps: all_gaps,
  }
}

// What a group's drawn squares come to. `unpaired` has the codes of those with a count but no pair.
data Pairing { paired: Pairs, unpaired: List<Text>, unlisted: Unlisted }

// A square has the same group and rank in every season of its line, and once it's drawn it stays
// drawn.
fn pair_sample(
  state: State,
  since: Str,
  group: GroupKey,
  species: [Species],
  coverage: Coverage,
  later_names: Map<Text, Text>,
) -> Pairing {
  claim is_pairing_of(result.paired, coverage, state, since, group, state.sample_size(group))

  var paired = Pairs(), unpaired = List<Text>(), partly_covered = List<Text>()
  for done, (id, square) in state.drawn_squares(group) {
    invariant is_pairing_of(paired, coverage, state, since, group, done)

    (earlier, later) = (state.fieldwork_at((since, id.1, id.2)), state.fieldwork_at(id))
    lists = SquareLists.of(id.0, later).paired_with(SquareLists.of(since, earlier))
    paired.add(earlier, later, lists, coverage, later_names)
    if lists.is_empty() and (has_count(earlier) or has_count(later)) { unpaired.push(square.code) }

    if coverage.leaves_out_any(lists) { partly_covered.push(square.code) }
  }

  left_out = species.filter(it => paired.after.leaves_out(it.name, coverage)).map(it => it.name)
  Pairing { paired, unpaired, unlisted: Unlisted { squares: partly_covered, species: left_out } }
}

fn has_count(work: Fieldwork) -> Bool { work.is_counted(:early) or work.is_counted(:late) }

// One species over the groups so far. It stays empty if the earlier season didn't list it.
data Total { change: Change = Change(), squares_found: Int = 0 }

fn add_to_each(
  edit totals: List<Total>,
  species: [Species],
  group: Group,
  paired: Pairs,
  coverage: Coverage,
) {
  require totals.size == species.size
  claim totals.size == species.size
  claim every at, total in totals {
    was = (old totals)[at].change
    match species[at].earlier_name {
      some(spelling) => total.change.map_squares
          == was.map_squares
            + (if paired.after.squares_with(species[at].name, coverage) > 0 {
              group.size
            } else {
              0
            })
        and (total.change.is_flat()
          or not was.is_flat()
          or paired.before.half_birds(spelling) != paired.after.half_birds(species[at].name))
      none => total.change.map_squares == was.map_squares
    }
  }

  if paired.after.squares_counted() == 0 { return }
  for at, Species { name, earlier_name } in species {
    before = paired.before.half_birds(earlier_name else continue)
    squares = paired.after.squares_with(name, coverage)
    if squares == 0 { continue }
    totals[at].change.add_group(group.size, squares, before, paired.after.half_birds(name))
    totals[at].squares_found += paired.squares_found(name)
  }
}

fn species_trend(name: Str, total: Total) -> SpeciesTrend {
  claim result.name == name and is_over(result, total.change.map_squares)
  claim if total.change.is_flat() { is_flat(result) }

  (before, after) = total.change.per_square() else return SpeciesTrend { name }
  SpeciesTrend {
    name,
    before,
    after,
    change_percent: total.change.percent(),
    squares_found: total.squares_found,
    map_squares_covered: total.change.map_squares,
  }
}
