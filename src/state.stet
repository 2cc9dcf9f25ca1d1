// The stored data, and the rules that every change to it has to pass.
import server/saved_state { Tx }
import server/store
import ./access { Role }
import ./galley/cookbook { Cookbook, Recipe }
import ./galley/ingredient { Ingredient }
import ./galley/pantry { Pantry }

pub data StaffMember { name: Text, role: Role }

pub type State {
  pub staff: store.Table<Text, StaffMember> = store.Table(),  // by member id
  pub ingredients: store.Table<Text, Ingredient> = store.Table(),
  pub recipes: store.Table<Text, Recipe> = store.Table(),
}

pub State is store.Tables

pub const database = saved_state.Database<State>.new()

pub fn State.pantry(self) -> Pantry { Pantry(@ingredients.all().to_map()) }

pub fn State.cookbook(self) -> Cookbook { Cookbook(@recipes.all().to_map()) }

pub State is saved_state.Stored {
  keeps_members = true

  fn rules(before: State, after: State, edit tx: Tx) {
    // A new table won't compile until it's listed here.
    State { staff, ingredients, recipes } = after

    by_admin = staff.all_changes(before.staff, (_, _, _) => tx.role >= access.admin_rank)
    tx.guard_rule("only an admin gives out roles", by_admin)

    // Traces know an ingredient by its number.
    numbers_stay = ingredients.all_changes(before.ingredients, (_, was, now) => {
      was is none or was?.number == now?.number
    })

    tx.guard_rule("an ingredient is never removed or renumbered", numbers_stay)

    recipes_stay = recipes.all_changes(before.recipes, (_, _, now) => now is not none)
    tx.guard_rule("a recipe is never removed", recipes_stay)
  }
}
