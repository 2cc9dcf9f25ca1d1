// The stored data, and the rules that every change to it has to pass.
import server/saved_state { Tx }
import server/store
import ./access { Role }

pub data StaffMember { name: Text, role: Role }

pub type State {
  pub staff: store.Table<Text, StaffMember> = store.Table(),  // by member id
}

pub State is store.Tables

pub const database = saved_state.Database<State>.new()

pub State is saved_state.Stored {
  keeps_members = true

  fn rules(before: State, after: State, edit tx: Tx) {
    // A new table won't compile until it's listed here.
    State { staff } = after

    by_admin = staff.all_changes(before.staff, (_, _, _) => tx.role >= access.admin_rank)
    tx.guard_rule("only an admin gives out roles", by_admin)
  }
}
