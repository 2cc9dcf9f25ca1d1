test "an ingredient that version 1 saved keeps what was confirmed, and only that" {
  is_checked = each(true, false)
  label = Label { name: "Butter", contains: [:milk], may_contain: [:soya] }
  butter = Ingredient.upgrade(IngredientV1 {
    number: 0,
    label,
    revision: 2,
    is_checked,
    recorded_by: "stan",
    confirmed: if is_checked { [:milk, :soya] } else { [:milk] },
  })

  expect butter.label == label and butter.is_checked == is_checked and butter.revision == 2
  expect butter.confirmed.contains == [:milk]
  expect butter.confirmed.may_contain.has(:soya) == is_checked
}
