// Proves that State's functions tell nobody else where a volunteer travels from, or what they were
// offered. Nothing calls this code. Add each new `pub` function of State to `reads` or `write`.
part of state

// Arguments for any of those functions.
pub data Inputs {
  id: SquareId,
  code: Text,
  member: Text,
  reach: Reach,
  group: Group,
  order: List<Square>,
  kind: ProblemKind,
  note: Note,
}

pub type Write = set_reach | ask | withdraw_offer | add_group | replace

type Reply = done | offer(List<SquareId>, Reach) | reserve(Square?)
type Answer<T> = given(T) | refused(error.Error)

fn answer<T>(call: fn() -> T fails error.Error) -> Answer<T> {
  :given(call() catch refusal { return :refused(refusal) })
}

data Reads {
  reach: Reach?,
  was_offered: Bool,
  survey: Answer<Survey>,
  found: Answer<SquareId>,
  drawn: (Int, List<(SquareId, Square)>),
  rows: (Square, Group, Fieldwork),
}

fn State.reads(self, caller: SignedIn<Text>, tx: Tx, inputs: Inputs) -> Reads {
  Inputs { id, code, .. } = inputs
  (survey, group, _) = id
  Reads {
    reach: @reach_of(caller, survey),
    was_offered: @was_offered(tx, id),
    survey: answer(() => @survey(survey)),
    found: answer(() => @find_drawn(survey, code)),
    drawn: (@drawn((survey, group)), @drawn_squares((survey, group))),
    rows: (@square(id), @group_of(id), @fieldwork_at(id)),
  }
}

fn State.write(edit self, tx: Tx, write: Write, inputs: Inputs) -> Reply {
  Inputs { id, member, reach, group, order, kind, note, .. } = inputs
  match write {
    :set_reach => @set_reach(tx, id.0, reach)
    :withdraw_offer => @withdraw_offer(member, id.0)
    :add_group => @add_group(id.0, id.1, group, order)
    :replace => return :reserve(@replace(id, access.writer(tx), kind, note, tx.now))
    :ask => {
      (offered, from) = @ask(tx, id.0)
      return :offer(offered, from)
    }
  }

  :done
}

fn State.try_write(edit self, tx: Tx, write: Write, inputs: Inputs) -> Answer<Reply> {
  :given(@write(tx, write, inputs) catch refusal { return :refused(refusal) })
}

// Another reach and offer for this member in this survey. Whether they have an offer at all isn't
// secret, since an organizer learns that by withdrawing it.
pub data Elsewhere { member: Text, survey: Text, reach: Reach?, offer: List<SquareId> }

fn State.moved(self, to: Elsewhere) -> State {
  key = (to.member, to.survey)
  var moved = copy self
  match to.reach {
    some(reach) => moved.reaches.put(key, Private(to.member, reach))
    none => moved.reaches.remove(key)
  }

  if moved.offers.has(key) { moved.offers.put(key, to.offer) }
  moved
}

spec fn State.is_alike_but_for(self, other: State, key: (Text, Text)) -> Bool {
  identical(self, State { ..other, reaches: @reaches, offers: @offers })
    and every at: (Text, Text) {
      if at != key {
        identical(@reaches.row(at), other.reaches.row(at))
          and identical(@offers.row(at), other.offers.row(at))
      }
    }
}

pub fn no_read_tells(
  state: State,
  caller: SignedIn<Text>,
  tx: Tx,
  inputs: Inputs,
  secret: Elsewhere,
) -> ProofOnly<Bool> fails nothing {
  claim result

  if caller.id == secret.member or tx.user_id == secret.member { return proof_only(true) }
  here = state.reads(caller, tx, inputs)
  there = state.moved(secret).reads(caller, tx, inputs)
  proof_only(identical(here, there))
}

// Nor does it leave anything behind that a later call could tell by.
pub fn no_write_tells(
  edit state: State,
  tx: Tx,
  write: Write,
  inputs: Inputs,
  secret: Elsewhere,
) -> ProofOnly<Bool> fails nothing {
  claim result

  if tx.user_id == secret.member { return proof_only(true) }
  var moved = state.moved(secret)
  prove identical(moved.own_reach(tx, inputs.id.0), state.own_reach(tx, inputs.id.0))
  prove every reach: Reach {
    identical(
      moved.next_offer(tx.user_id, inputs.id.0, reach),
      state.next_offer(tx.user_id, inputs.id.0, reach),
    )
  }

  here = state.try_write(tx, write, inputs)

  // allow(lost-edit): the edited copy is only there to be compared.
  there = moved.try_write(tx, write, inputs)
  prove identical(here, there) by { cases write }
  prove moved.is_alike_but_for(state, (secret.member, secret.survey)) by { cases write }
  proof_only(
    identical(here, there) and moved.is_alike_but_for(state, (secret.member, secret.survey))
  )
}

// A volunteer who gives their reach or asks for an offer changes only those two rows of their own.
pub fn own_writes_leave_no_trace(
  edit state: State,
  tx: Tx,
  is_asking: Bool,
  inputs: Inputs,
) -> ProofOnly<Bool> fails nothing {
  claim result

  before = copy state
  _ = state.try_write(tx, if is_asking { :ask } else { :set_reach }, inputs)
  proof_only(state.is_alike_but_for(before, (tx.user_id, inputs.id.0)))
}
