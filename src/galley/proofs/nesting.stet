// Why a recipe's makeup has all that's nested inside it.
part of cookbook

proof fn includes_within(book: Cookbook, id: Str, piece: Str, depth: Int) {
  claim if book.makeups.get(id) is some(whole) and is_within(book.recipes, id, piece, depth) {
    book.makeups.get(piece) is some(inside) and whole.includes(inside)
  }

  if depth > 0 and book.recipes.get(id) is some(recipe) {
    prove every inner in recipe.recipes {
      if book.makeups.get(id) is some(whole) and is_within(book.recipes, inner, piece, depth - 1) {
        book.makeups.get(piece) is some(inside) and whole.includes(inside)
      }
    } by {
      includes_within(book, inner, piece, depth - 1)
    }
  }
}

proof fn includes_pieces(book: Cookbook, id: Str) {
  claim every piece, _ in book.recipes {
    if book.makeups.get(id) is some(whole) and book.has_piece(id, piece) {
      book.makeups.get(piece) is some(inside) and whole.includes(inside)
    }
  } by {
    prove every depth: Int {
      if book.makeups.get(id) is some(whole) and is_within(book.recipes, id, piece, depth) {
        book.makeups.get(piece) is some(inside) and whole.includes(inside)
      }
    } by {
      includes_within(book, id, piece, depth)
    }
  }
}

proof fn finds_ingredient(book: Cookbook, id: Str, ingredient: Int) {
  claim if book.makeups.get(id) is some(whole) and book.calls_for(id, ingredient) {
    whole.food.ingredients.has(ingredient)
  }

  includes_pieces(book, id)
}

proof fn finds_fryer(book: Cookbook, id: Str, fryer: FryerNumber) {
  claim if book.makeups.get(id) is some(whole) and book.goes_through(id, fryer) {
    whole.food.fryers.has(fryer) and whole.fried.has(fryer)
  }

  includes_pieces(book, id)
}

proof fn finds_load(book: Cookbook, id: Str, fryer: FryerNumber) {
  claim every ingredient: Int {
    if book.makeups.get(id) is some(whole) and book.fries(id, fryer, ingredient) {
      whole.fried.get(fryer) is some(load) and load.ingredients.has(ingredient)
    }
  } by {
    includes_pieces(book, id)
    prove every piece, _ in book.recipes {
      if book.makeups.get(piece) is some(inside) and book.calls_for(piece, ingredient) {
        inside.food.ingredients.has(ingredient)
      }
    } by {
      finds_ingredient(book, piece, ingredient)
    }
  }

  claim every from: FryerNumber {
    if book.makeups.get(id) is some(whole) and book.carries(id, from, fryer) {
      whole.fried.get(fryer) is some(load) and load.fryers.has(from)
    }
  } by {
    includes_pieces(book, id)
    prove every piece, _ in book.recipes {
      if book.makeups.get(piece) is some(inside) and book.goes_through(piece, from) {
        inside.food.fryers.has(from)
      }
    } by {
      finds_fryer(book, piece, from)
    }
  }
}
