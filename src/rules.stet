// What a change may do to the saved data. Each function compares the State before a change with the
// State after it, and `State.rules` calls them all. The mutations don't call them, but make checks
// of their own, so that one slip can't get past both.
import ./roles { Role }
import ./state { State }

// Who is making the change.
pub data Caller { id: Text, role: Int }

fn Caller.is_leader(self) -> Bool { @role >= Role.leader.rank() }

pub fn names_are_own(before: State, after: State, caller: Caller) -> Bool {
  caller.is_leader() or after.names.all_changes(before.names, (id, _, _) => id == caller.id)
}

pub fn leader_keeps_texts(before: State, after: State, caller: Caller) -> Bool {
  caller.is_leader()
    or (after.current_work == before.current_work
      and after.works.all_changes(before.works, (_, _, _) => false)
      and after.latin.all_changes(before.latin, (_, _, _) => false))
}
