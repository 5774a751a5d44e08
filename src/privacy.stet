// Proves that State's functions tell nobody else where a volunteer travels from, or what they were
// offered. Nothing calls this code. Add each new `pub` function of State to `Call`.
part of state

// Arguments for any of those functions.
pub data Inputs {
  id: SquareId,
  code: Text,
  member: Text,
  reach: Reach,
  group: Group,
  order: List<Square>,
  problem: AccessProblem,
  next: Survey,
}

pub type Call =
  | survey
  | season_before
  | earlier_seasons
  | open_next_season
  | correct_survey
  | list_number
  | find_drawn
  | drawn
  | drawn_squares
  | order_key
  | square
  | group_of
  | fieldwork_at
  | add_group
  | replace
  | reach_of
  | set_reach
  | ask
  | was_offered
  | withdraw_offer

type Reply =
  | done
  | survey(Survey)
  | season(Text?)
  | seasons(List<Text>)
  | key(GroupKey)
  | id(SquareId)
  | number(Int)
  | squares(List<(SquareId, Square)>)
  | square(Square?)
  | group(Group)
  | fieldwork(Fieldwork)
  | reach(Reach?)
  | offer((List<SquareId>, Reach))
  | yes_or_no(Bool)
  | refused(error.Error)

fn State.make_call(edit self, caller: SignedIn<Text>, tx: Tx, call: Call, inputs: Inputs) -> Reply {
  Inputs { id, code, member, reach, group, order, problem, next } = inputs
  (survey, group_id, _) = id
  match call {
    :survey => return :survey(@survey(survey))
    :season_before => return :season(@season_before(survey))
    :earlier_seasons => return :seasons(@earlier_seasons(survey))
    :open_next_season => @open_next_season(survey, code, next, tx.now)
    :correct_survey => @correct_survey(survey, next)
    :list_number => return :number(@list_number(survey))
    :find_drawn => return :id(@find_drawn(survey, code))
    :drawn => return :number(@drawn((survey, group_id)))
    :drawn_squares => return :squares(@drawn_squares((survey, group_id)))
    :order_key => return :key(@order_key((survey, group_id)))
    :square => return :square(@square(id))
    :group_of => return :group(@group_of(id))
    :fieldwork_at => return :fieldwork(@fieldwork_at(id))
    :add_group => @add_group(survey, group_id, group, order)
    :replace => return :square(@replace(id, problem))
    :reach_of => return :reach(@reach_of(caller, survey))
    :set_reach => @set_reach(tx, survey, reach)
    :ask => return :offer(@ask(tx, survey))
    :was_offered => return :yes_or_no(@was_offered(tx, id))
    :withdraw_offer => @withdraw_offer(member, survey)
  }

  :done
}

fn State.reply_to(edit self, caller: SignedIn<Text>, tx: Tx, call: Call, inputs: Inputs) -> Reply {
  @make_call(caller, tx, call, inputs) catch refusal { :refused(refusal) }
}

// Another reach and offer for this member in this survey. Whether they have an offer at all isn't
// secret, since an organizer learns that by withdrawing it.
pub data Elsewhere { member: Text, survey: Text, reach: Reach?, offer: List<SquareId> }

fn State.moved(self, to: Elsewhere) -> State {
  key = (to.member, to.survey)
  var moved = copy self
  match to.reach {
    some(reach) => moved.reaches.put(key, Private(to.member, reach))
    none => moved.reaches.remove(key)
  }

  if moved.offers.has(key) { moved.offers.put(key, to.offer) }
  moved
}

spec fn State.is_alike_but_for(self, other: State, key: VolunteerKey) -> Bool {
  identical(self, State { ..other, reaches: @reaches, offers: @offers })
    and every at: VolunteerKey {
      if at != key {
        identical(@reaches.row(at), other.reaches.row(at))
          and identical(@offers.row(at), other.offers.row(at))
      }
    }
}

// Anyone else gets the same reply or refusal, and is left nothing that a later call could tell by.
pub fn no_call_tells(
  edit state: State,
  caller: SignedIn<Text>,
  tx: Tx,
  call: Call,
  inputs: Inputs,
  secret: Elsewhere,
) -> ProofOnly<Bool> fails nothing {
  claim result

  if caller.id == secret.member or tx.user_id == secret.member { return proof_only(true) }
  var moved = state.moved(secret)
  prove identical(moved.own_reach(tx, inputs.id.0), state.own_reach(tx, inputs.id.0))
  prove every reach: Reach {
    identical(
      moved.next_offer(tx.user_id, inputs.id.0, reach),
      state.next_offer(tx.user_id, inputs.id.0, reach),
    )
  }

  here = state.reply_to(caller, tx, call, inputs)

  // allow(lost-edit): the edited copy is only there to be compared.
  there = moved.reply_to(caller, tx, call, inputs)

  // This one takes the longest search, so the proof is steadier if it comes first.
  prove if call is :correct_survey { identical(here, there) }

  // Taking the functions one at a time, each gives the same reply.
  prove identical(here, there) by { cases call }

  // And each saves the same.
  prove moved.is_alike_but_for(state, (secret.member, secret.survey)) by { cases call }
  proof_only(
    identical(here, there) and moved.is_alike_but_for(state, (secret.member, secret.survey))
  )
}

// A volunteer who gives their reach or asks for an offer changes only those two rows of their own.
pub fn own_writes_leave_no_trace(
  edit state: State,
  caller: SignedIn<Text>,
  tx: Tx,
  is_asking: Bool,
  inputs: Inputs,
) -> ProofOnly<Bool> fails nothing {
  claim result

  before = copy state
  _ = state.reply_to(caller, tx, if is_asking { :ask } else { :set_reach }, inputs)
  proof_only(state.is_alike_but_for(before, (tx.user_id, inputs.id.0)))
}
