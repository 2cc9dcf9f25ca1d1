// Saving a recipe, which may correct food that has already been cooked.
part of state

pub fn State.save_recipe(edit self, id: Str, take recipe: Recipe) {
  recipe.written_after = @recipes.get(id)?.written_after else @recipes.size()
  if not @recipes.has(id) { return @recipes.insert(id, recipe) }  // It's in no dish yet.

  was = @cookbook()
  @recipes.put(id, recipe)
  now = @cookbook()
  var menus = @menus.all().values()
  in_force = @substitutions.all().to_map()
  for edit each in menus {
    each.note_recipe_change(was, now)
    record_lots(edit @past_frying, each.meal.key(), each.correct_old_oil(was, now, in_force))
  }

  if save_all(edit @menus, menus) is some(changed) { @follow_chains_after(changed) }
}
