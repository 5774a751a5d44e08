// Appointing and dismissing organizers.
import error
import server/http { Request, Response }
import server/members
import server/verbs { Verbs }
import /src/access { Organizer, first_lead_role, organizer_role }
import /src/state { database }

pub fn add_routes(edit router: http.Router<Text>) {
  router.write("PUT /organizers/:name", appoint)
  router.write("DELETE /organizers/:name", dismiss)
}

fn appoint(caller: Organizer, request: Request, name: Str) -> Response {
  set_role(caller, request, name, organizer_role)
}

fn dismiss(caller: Organizer, request: Request, name: Str) -> Response {
  set_role(caller, request, name, 0)
}

// The library only lets a caller change a member who has a lower role, so dismissing an organizer
// takes a lead organizer, and dismissing a lead takes a later one.
fn set_role(caller: Organizer, request: Request, name: Str, role: Int) -> Response {
  permission = members.as_staff(caller)
  database.write(request, caller, (_, tx) => {
    member = error.found(tx.members.any_by_name(name))
    if role == organizer_role and member.role >= first_lead_role {
      fail error.forbidden("appointing a lead organizer would demote them", code: "outranked")
    }

    members.set_role(edit tx, member.id, role, permission, database)
    http.empty(204)
  })
}
