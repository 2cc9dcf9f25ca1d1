// Filing a substitution, which may withdraw cards.
part of state

pub fn State.file_substitution(
  edit self,
  id: Str,
  original: Ingredient,
  substitute: Ingredient,
  meals: Span,
  filed_at: Moment,
) -> Withdrawal {
  claim if succeeds {
    @substitutions.row(id) == some(result.filed)
      and result.filed.original == original.number
      and result.filed.substitute == substitute.number
      and result.filed.meals == meals
      and result.filed.approval.is_unsigned()
  }

  // Rule 3, for every open menu.
  claim if succeeds and substitution.adds_allergen(original, substitute) {
    every (_, each) in @menus.entries() { not each.has_card_despite(result) }
  }

  var filed = Substitution {
    original: original.number,
    substitute: substitute.number,
    filed_at,
    approval: Approval(),
    meals,
  }

  substitution.check_fits(@substitutions.all().values(), filed)
  filed.already_fried = @put_substitute_in_oil(filed)
  @substitutions.insert(id, filed)
  if not substitution.adds_allergen(original, substitute) { return @withdrawal(filed) }

  @retrace()
  cause = @withdrawal(filed)
  @withdraw_cards(cause)
  cause
}

fn State.withdrawal(self, filed: Substitution) -> Withdrawal {
  var planned = BitSet.new()
  for row in @menus.all() {
    for _, oil in row.value().oil_changes { planned.add(oil) }
  }

  var oils = substitution.as_cooked(planned, @substitutions.all().to_map(), topping_up)
  for each in @fryers.all().values() { oils.add_all(each.oil.ingredients) }
  Withdrawal { filed, is_for_oil: oils.has(filed.original) }
}

fn State.withdraw_cards(edit self, cause: Withdrawal) {
  proved require @is_traced()  // or it wouldn't yet have reached any dish
  claim every (_, each) in @menus.entries() { not each.has_card_despite(cause) }
  claim identical(self, State { ..old self, menus: @menus })

  var menus = @menus.all().values()
  for edit each in menus { each.withdraw_cards(cause) }
  spec edited = menus
  save_all(edit @menus, menus)
  prove every at, (_, each) in @menus.entries() { not each.has_card_despite(cause) } by {
    same_cards(each, edited[at], cause)
  }
}

proof fn same_cards(one: Menu, other: Menu, cause: Withdrawal) {
  require one == other
  claim one.has_card_despite(cause) == other.has_card_despite(cause)

  prove every at, each in one.dishes { each == other.dishes[at] }
  prove every at, each in one.dishes {
    cause.reaches(one.meal, each) == cause.reaches(other.meal, other.dishes[at])
  } by {
    same_reach(each.exposure, other.dishes[at].exposure, cause.filed)
  }
}

proof fn same_reach(one: Exposure, other: Exposure, filed: Substitution) {
  require one == other
  claim filed.reaches(one) == filed.reaches(other)
  claim filed.reaches_by_oil(one) == filed.reaches_by_oil(other)
}
