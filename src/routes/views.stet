// The parts of replies that several routes send.
import json { Json }
import server/members { Members }
import /src/group { SquareId }
import /src/state { State }
import /src/visit { Outcome }

pub data SquareView { code: Text, region: Text, habitat: Text, latitude: F64, longitude: F64 }
pub SquareView is Json

pub fn square(state: State, id: SquareId) -> SquareView {
  (found, group) = (state.square(id), state.group_of(id))
  SquareView {
    code: found.code,
    region: group.region,
    habitat: group.habitat,
    latitude: found.latitude,
    longitude: found.longitude,
  }
}

// `volunteer` is the name of whoever has claimed the square.
pub data FieldworkView { square: SquareView, volunteer: Text?, early: Outcome?, late: Outcome? }
pub FieldworkView is Json { writes_null = true }

pub fn fieldwork(state: State, members: Members, id: SquareId) -> FieldworkView {
  work = state.fieldwork_at(id)
  FieldworkView {
    square: square(state, id),
    volunteer: name_of(members, work.holder),
    early: work.early?.outcome,
    late: work.late?.outcome,
  }
}

// A member who has left has no name.
fn name_of(members: Members, id: Text?) -> Text? { members.get(try id)?.name }
