// Who may do what. A route for organizers takes an `Organizer`, and any other member is a
// volunteer.

import server/http
import server/private_rows { Private }
import ./reach { Reach }

pub const organizer_role = 1

// The organizer whom the operator names at startup.
pub const lead_organizer_role = 2

pub type Organizer = http.Staff<Text>

// A reach is often a home address, so only its own volunteer gets to read it.
pub fn read_reach(caller: http.SignedIn<Text>, stored: Private<Reach>) -> Reach? {
  claim if result is not none { stored.owner == caller.id }

  stored.read(private_rows.read_as(caller.id))
}
