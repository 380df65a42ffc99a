// Who may do what. Handlers ask here, and don't test the caller or open a private row themselves.
import error
import server/private_rows { Private, Reader }
import ./state { Manuscript, Role, State }

pub type Action = manage_seats | upload

table may(role: Role, action: Action) -> Bool {
  :secretary | :manage_seats => true
  :publisher | :upload       => true
  _          | _             => false
}

// A member who has a seat in a prize at this moment. `reader` opens that prize's private rows.
pub check Viewer { reader: Reader, member: Text, role: Role }

// A prize in which the member has no seat gets 404, as if it didn't exist.
pub fn viewer_for(state: State, member: Str, prize: Str) -> Viewer {
  role = error.found(state.role(prize, member))
  Viewer { reader: private_rows.read_as(prize), member, role }
}

pub fn Viewer.permit(self, action: Action) {
  if not may(@role, action) {
    fail error.forbidden("your role in this prize doesn't allow that", code: "not_allowed")
  }
}

// Publishers compete, so each sees only their own manuscripts.
pub fn Viewer.read_manuscript(self, stored: Private<Manuscript>) -> Manuscript? {
  manuscript = try stored.read(@reader)
  if @role is :publisher and manuscript.publisher != @member { return none }
  manuscript
}
