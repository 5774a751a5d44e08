// The parts of replies that several routes send.
import json { Json }
import /src/group { SquareId }
import /src/state { State }

pub data SquareView { code: Text, region: Text, habitat: Text, latitude: F64, longitude: F64 }
pub SquareView is Json

pub fn square(state: State, id: SquareId) -> SquareView {
  (found, group) = (state.square(id), state.group_of(id))
  SquareView {
    code: found.code,
    region: group.region,
    habitat: group.habitat,
    latitude: found.latitude,
    longitude: found.longitude,
  }
}
