// The parts of replies that several routes send.
import json { Json }
import time { Date }
import server/members { Members }
import /src/fieldwork { Actor, ProblemKind }
import /src/group { SquareId }
import /src/state { State }
import /src/visit { Count, Counted, Visit }

pub data SquareView { code: Text, region: Text, habitat: Text, latitude: F64, longitude: F64 }
pub SquareView is Json

pub fn square(state: State, id: SquareId) -> SquareView {
  (found, group) = (state.square(id), state.group_of(id))
  SquareView {
    code: found.code,
    region: group.region,
    habitat: group.habitat,
    latitude: found.latitude,
    longitude: found.longitude,
  }
}

pub data MissedView { reason: Text? }
pub MissedView is Json { writes_null = true }

pub data StruckView { date: Date, counts: Map<Text, Count>, reason: Text?, struck_by: Text? }
pub StruckView is Json { writes_null = true }

pub type VisitView = counted(Counted) | missed(MissedView) | struck(StruckView)
pub VisitView is Json { tag = :member("outcome") }

fn visit(members: Members, reader: Actor, made: Visit) -> VisitView {
  match made.outcome {
    :counted(counted) => :counted(counted)
    :missed(_) => :missed(MissedView { reason: made.reason_for(reader) })
    :struck(struck) => :struck(StruckView {
      date: struck.count.date,
      counts: struck.count.counts,
      reason: made.reason_for(reader),
      struck_by: name_of(members, struck.struck_by),
    })
  }
}

pub data ProblemView {
  kind: ProblemKind,
  note: Text,
  recorded_by: Text?,
  recorded_at: Moment,
  confirmed_by: Text?,
}

pub ProblemView is Json { writes_null = true }

pub data RequestView { kind: ProblemKind, note: Text, requested_by: Text?, requested_at: Moment }
pub RequestView is Json { writes_null = true }

// `volunteer` is the name of whoever has claimed the square.
pub data FieldworkView {
  square: SquareView,
  volunteer: Text?,
  early: VisitView?,
  late: VisitView?,
  access_problem: ProblemView?,
  access_request: RequestView?,
}

pub FieldworkView is Json { writes_null = true }

pub fn fieldwork(state: State, members: Members, reader: Actor, id: SquareId) -> FieldworkView {
  work = state.fieldwork_at(id)
  FieldworkView {
    square: square(state, id),
    volunteer: name_of(members, work.holder),
    early: work.early.map(made => visit(members, reader, made)),
    late: work.late.map(made => visit(members, reader, made)),
    access_problem: work.problem.map(problem => ProblemView {
      kind: problem.kind,
      note: problem.note,
      recorded_by: name_of(members, problem.recorded_by),
      recorded_at: problem.recorded_at,
      confirmed_by: name_of(members, problem.confirmed_by),
    }),
    access_request: work.request.map(request => RequestView {
      kind: request.kind,
      note: request.note,
      requested_by: name_of(members, request.requested_by),
      requested_at: request.requested_at,
    }),
  }
}

// A member who has left has no name.
fn name_of(members: Members, id: Text?) -> Text? { members.get(try id)?.name }
