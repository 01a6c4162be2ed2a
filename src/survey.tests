import ./samples { id_of, surveyed, viaduct }

test "defects are numbered along the bridge, and a member has a mark for each one below it" {
  survey = surveyed(viaduct(4, ["P2", "G2", "L2", "G2"]))
  expect survey.defects.map(id => survey.bridge.members[id].name) == ["G2", "L2", "P2"]
  expect survey.defect_number(id_of(survey.bridge, "D2")) is none
  expect survey.marks(id_of(survey.bridge, "D2")) == [
    Mark { number: 1, dependence: :sole },
    Mark { number: 2, dependence: :no_way_around },
    Mark { number: 3, dependence: :no_way_around },
  ]
  expect survey.marks(id_of(survey.bridge, "D3")) == [Mark { number: 3, dependence: :other_route }]
  expect survey.marks(id_of(survey.bridge, "D4")) == []
}

test "the totals count the folded spans" {
  survey = surveyed(viaduct(10))
  expect Kind.all.map(kind => survey.total(kind)) == [10, 10, 20, 11]
}
