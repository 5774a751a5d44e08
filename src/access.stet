// Who may do what. A route for organizers takes an `Organizer`, and any other member is a
// volunteer. `Fieldwork.permit` says who may act on a square.

import server/http
import server/members { Member }
import server/private_rows { Private }
import server/saved_state { Tx }
import ./fieldwork { Actor }
import ./reach { Reach }

pub const organizer_role = 1

// An organizer whom the operator names at startup is a lead, and has this role or a higher one.
pub const first_lead_role = 2

// A member can only dismiss those with a lower role, so a new lead gets one above everyone's.
pub fn role_for_new_lead(members: [Member]) -> Int {
  claim result >= first_lead_role and every member in members { member.role < result }

  max(first_lead_role, (members.map(member => member.role).max() else 0) + 1)
}

pub type Organizer = http.Staff<Text>

pub fn reader(caller: http.SignedIn<Text>) -> Actor {
  Actor { id: caller.id, is_organizer: caller.role >= organizer_role }
}

pub fn organizer(caller: Organizer) -> Actor { Actor { id: caller.id, is_organizer: true } }

// Use this inside a change, so that a proof of the rules knows who is acting.
pub fn writer(tx: Tx) -> Actor {
  Actor { id: tx.user_id, is_organizer: tx.role >= organizer_role }
}

// A reach is often a home address, so only its own volunteer gets to read it.
pub fn read_reach(caller: http.SignedIn<Text>, stored: Private<Reach>) -> Reach? {
  claim if result is not none { stored.owner == caller.id }

  stored.read(private_rows.read_as(caller.id))
}

// The same inside a change, where the rules need it too.
pub fn read_writers_reach(tx: Tx, stored: Private<Reach>) -> Reach? {
  claim if result is not none { stored.owner == tx.user_id }

  stored.read(private_rows.read_as(tx.user_id))
}
