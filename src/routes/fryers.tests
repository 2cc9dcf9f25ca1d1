import server/scenarios
import /src/scenes { with_galley }

with scenarios

test "a fryer keeps what was fried in it until its oil is changed" {
  with_galley(galley => {
    expect galley.cook.post("/fryers/1/oil", `{"oil":"lard"}`).text_at("error")
      == "unknown_ingredient"
    expect galley.cook.post("/fryers/1/uses", `{"ingredients":[]}`).status() == 404

    galley.change_oil(1)
    galley.stock("prawns", ["crustaceans"])
    used = galley.cook.post("/fryers/1/uses", `{"ingredients":["prawns"]}`)
    expect used.json_at("oil") == `["oil"]` and used.json_at("traces") == `["prawns"]`

    galley.change_oil(1)
    expect galley.cook.get("/fryers").json_at("items.0.traces") == "[]"
  })
}
