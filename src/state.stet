// The stored data, and the rules that every change to it follows.
import server/saved_state { Tx }
import server/store
import ./access { Role }
import ./board { Definition }

pub data Board { definition: Definition }

pub type State { pub boards: store.Table<Text, Board> = store.Table() }
pub State is store.Tables

pub const database = saved_state.Database<State>.new()

pub State is saved_state.Stored {
  fn rules(before: State, after: State, edit tx: Tx) {
    State { boards } = after

    defined_by_admin = boards.all_changes(
      before.boards,
      (_, was, _) => was is not none or tx.role == Role.admin.code,
    )
    tx.guard_rule("only an administrator defines a board", defined_by_admin)
  }
}
