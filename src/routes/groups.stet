// Loading the map, one group at a time, and looking at the order that each group was given.
import error
import json { Json }
import random
import server/http { Created, Reply, Request, Response }
import server/verbs { Verbs }
import /src/access { Organizer }
import /src/group { Group, GroupSize, Square, max_group_size }
import /src/state { State, database }
import /src/survey { Name }
import ./paging { Page, PageQuery }

// These keep an offer and a report quick, since each looks at the whole of a survey's sample.
const max_groups = 5_000
const max_sample_size = 50_000

pub fn add_routes(edit router: http.Router<Text>) {
  router.read("GET /surveys/:survey/groups", list)
  router.read("GET /surveys/:survey/groups/:group/squares", list_squares)
  router.with(http.Options { max_body: 16 << 20, cpu: 5s }, large => {
    // allow(mass-assignment): the organizer gives every field of a square.
    large.write("POST /surveys/:survey/groups", load)
  })
}

type Squares = List<Square> where 1 <= it.size <= max_group_size

data NewGroup is Json { region: Name, habitat: Name, target: GroupSize, squares: Squares }
data GroupView is Json { id: Text, region: Text, habitat: Text, map_squares: Int, target: Int }

fn view(id: Str, group: Group) -> GroupView {
  Group { region, habitat, size, target, .. } = group
  GroupView { id, region, habitat, map_squares: size, target }
}

fn load(caller: Organizer, request: Request, survey: Str, new: NewGroup) -> Response {
  NewGroup { region, habitat, target, squares } = new
  error.check(
    target <= squares.size,
    "the target is more than the squares",
    code: "too_few_squares",
  )
  group = Group { region, habitat, size: squares.size, target }
  order = shuffled(squares)

  database.write(request, caller, (state, tx) => {
    _ = state.survey(survey)
    check_room(state, survey, group)
    id = tx.new_id()
    state.add_group(survey, id, group, order)
    Created(view(id, group)).respond()
  })
}

// The seed isn't the organizer's to choose, or they could try several until they liked the sample.
fn shuffled(squares: [Square]) -> List<Square> {
  claim is_permutation(result, squares)

  var order = copy squares, generator = random.new(Random.below(Int.max_value()))
  generator.shuffle(edit order)
  order
}

fn check_room(state: State, survey: Str, added: Group) {
  groups = state.groups.all().under(survey).values()
  if groups.size >= max_groups or groups.sum(it => it.target) + added.target > max_sample_size {
    fail error.conflict(
      "a survey has at most {max_groups} groups, whose targets add up to at most {max_sample_size}",
      code: "survey_full",
    )
  }
}

fn list(_: Organizer, request: Request, survey: Str, query: PageQuery) -> Page<GroupView> {
  database.read(request, state => {
    _ = state.survey(survey)
    groups = state.groups.all().under(survey)
    page = groups.page(query.from, query.limit, ((_, id), group) => view(id, group))
    Page { items: page.items, next: page.next }
  })
}

// `position` counts from 1.
data RankedSquare is Json { position: Int, square: Square, is_reserve: Bool, is_replaced: Bool }

fn list_squares(
  _: Organizer,
  request: Request,
  survey: Str,
  group: Str,
  query: PageQuery,
) -> Page<RankedSquare> {
  database.read(request, state => {
    if not state.groups.has((survey, group)) { fail error.not_found() }
    drawn = state.drawn((survey, group))
    squares = state.squares.all().under(state.order_key((survey, group)))
    page = squares.page(query.from, query.limit, ((_, _, rank), square) => {
      is_replaced = state.fieldwork_at((survey, group, rank)).problem is not none
      RankedSquare { position: rank + 1, square, is_reserve: rank >= drawn, is_replaced }
    })

    Page { items: page.items, next: page.next }
  })
}
