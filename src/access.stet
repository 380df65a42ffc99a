// Who may do what. Handlers ask here, and don't test the caller themselves.
import error
import ./state { Role, State }

pub type Action = manage_seats

table may(role: Role, action: Action) -> Bool {
  :secretary | :manage_seats => true
  _          | _             => false
}

// A member who has a seat in a prize at this moment.
pub check Viewer { role: Role }

// A prize in which the member has no seat gets 404, as if it didn't exist.
pub fn viewer_for(state: State, member: Str, prize: Str) -> Viewer {
  Viewer { role: error.found(state.role(prize, member)) }
}

pub fn Viewer.permit(self, action: Action) {
  if not may(@role, action) {
    fail error.forbidden("your role in this prize doesn't allow that", code: "not_allowed")
  }
}
