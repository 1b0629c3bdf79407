// The stored data, and the rules that every change to it has to keep.
import server/saved_state { Tx }
import server/store
import ./access { rank }
import ./design { Design }

pub data Version { design: Design, adopted_by: Text, adopted_at: Moment }

pub type State {
  // By form and number. A form's versions are numbered from 1, and the last is the one in use.
  pub versions: store.Table<(Text, Int), Version> = store.Table(),
}

pub State is store.Tables

pub const database = saved_state.Database<State>.new()

pub State is saved_state.Stored {
  keeps_members = true

  fn rules(before: State, after: State, edit tx: Tx) {
    // A new table won't compile until it's listed here.
    State { versions } = after
    is_lead = tx.role >= rank(:lead)

    tx.guard_rule(
      "an adopted version never changes",
      versions.all_old_rows(before.versions, _ => false),
    )

    adopted_in_order = versions.all_changes(before.versions, ((form, number), _, _) => {
      is_lead and number == before.versions.count_under(form) + 1
    })

    tx.guard_rule("only a lead adopts a version, and it's the form's next", adopted_in_order)
  }
}
