// Who may do what. A route for organizers takes an `Organizer`, and any other member is a
// volunteer.

import server/http

pub const organizer_role = 1

// The organizer whom the operator names at startup.
pub const lead_organizer_role = 2

pub type Organizer = http.Staff<Text>
