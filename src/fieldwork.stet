// What has happened on one sample square, and who may do what there.
import error

// `holder` is the id of the member who has claimed the square.
pub data Fieldwork { holder: Text? = none }

// Who is acting.
pub data Actor { id: Text, is_organizer: Bool }

pub fn Fieldwork.is_held_by(self, member: Str) -> Bool {
  @holder is some(holder) and holder == member
}

pub fn Fieldwork.needs_volunteer(self) -> Bool { @holder is none }

// Whether the square keeps its place in this member's offer. Their own claim doesn't free the
// place, or they could claim and release their way through every square within reach.
pub fn Fieldwork.stays_offered_to(self, member: Str) -> Bool {
  @needs_volunteer() or @is_held_by(member)
}

// Lets through the square's volunteer, and any organizer.
pub fn Fieldwork.permit(self, actor: Actor) {
  if not actor.is_organizer and not @is_held_by(actor.id) { fail error.not_found() }
}

pub fn Fieldwork.assign(edit self, member: Str) {
  claim succeeds == ((old self).needs_volunteer() or (old self).is_held_by(member))
  claim if succeeds { @is_held_by(member) }
  claim if old @holder is not none { @holder == old @holder }

  if @is_held_by(member) { return }
  if not @needs_volunteer() {
    fail error.conflict("that square no longer needs a volunteer", code: "square_taken")
  }

  @holder = Text(member)
}

pub fn Fieldwork.release(edit self, actor: Actor) {
  @permit(actor)
  @holder = none
}
