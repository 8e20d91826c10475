import json

fn officer(name: Name) -> Officer { Officer { id: name, name, island: "Norra", offices: [] } }

fn tie(one: Str, other: Str) -> Tie { Tie { one, kinship: :cousin, other } }

test "a relative's relative is family, whichever way round it was written" {
  officers = [officer("Ana"), officer("Bo"), officer("Cy"), officer("Di"), officer("Ed")]
  family = Committee { officers, ties: [tie("Di", "Ana"), tie("Bo", "Di")] }.families()
  expect family[0] == family[1] and family[1] == family[3]
  expect Set.of(family).size == 3
}

test "a saved committee that has someone twice isn't read" {
  saved = json.encode(Committee { officers: [officer("Ana Tait"), officer("Bo")] })
  expect json.try_decode<Committee>(saved) is not none
  expect json.try_decode<Committee>(saved.replace(`"name":"Bo"`, `"name":"ana  TAIT"`)) is none
  expect json.try_decode<Committee>(saved.replace(`"id":"Bo"`, `"id":"Ana Tait"`)) is none
}
