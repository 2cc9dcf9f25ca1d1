// What a menu's cards say, and have said.
part of menu

// What someone at the serving line can choose from, going by the cards.
pub fn Menu.servings_on_line(self) -> List<Serving> {
  @dishes.filter_map(each => {
    if @holds(each) { return none }
    :standing(printed) = each.card else return none
    Serving { course: each.course, warnings: printed }
  })
}

// The dishes that have no card up, including those that had one and have left the menu.
pub fn Menu.off_the_line(self) -> List<Text> {
  claim every each in @dishes { @shows_card(each) or result.has(each.recipe) }

  var recipes = List<Text>()
  for each in @dishes {
    if not @shows_card(each) { recipes.push(each.recipe) }
  }

  recipes + @removed_cards.keys()
}

// What a dish's last card said, even if that was withdrawn or the dish has left the menu.
fn Menu.last_card(self, recipe: Str) -> Warnings? {
  if @dish(recipe) is some(each) {
    each.card.last_printed()
  } else {
    copy @removed_cards.get(recipe)
  }
}

// Whether each dish's last card has all the warnings that it had on an earlier copy of the menu.
pub fn Menu.keeps_warnings_of(self, was: Menu) -> Bool {
  recipes = was.dishes.map(each => copy each.recipe[..]) + was.removed_cards.keys()
  recipes.all(recipe => {
    printed = was.last_card(recipe) else return true
    @last_card(recipe) is some(now) and now.covers(printed)
  })
}
