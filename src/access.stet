// Who may do what. Handlers ask these functions, and don't test the caller themselves.
import ./state { Employee, State }

// Who is asking.
pub check Viewer { pub readonly id: Text }

pub fn viewer(state: State, id: Str) -> Viewer {
  _ = state.employee(id)
  Viewer { id }
}
