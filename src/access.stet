// Who may do what. A route for organizers takes an `Organizer`, and any other member is a
// volunteer.

import server/http

pub const organizer_role = 1

pub type Organizer = http.Staff<Text>
