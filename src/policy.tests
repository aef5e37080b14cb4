fn ruling(stated: Text?, recorded: List<Text>) -> MethodRuling {
  Policy { certifier: "P", accepted_methods: ["unstunned", "post-cut stun"] }.rule_on_method(
    stated, recorded,
  )
}

test "if the supplier names no method, each recorded one has to be accepted" {
  expect ruling(none, ["unstunned", "post-cut stun"]) == :accepted
  expect ruling(none, ["unstunned", "stunned"]) == :ambiguous(["unstunned", "stunned"])
  expect ruling(none, ["stunned"]) == :refused(["stunned"])
  expect ruling(none, []) == :not_recorded(none)
}

test "the supplier's word can choose among recorded methods, but can't add one" {
  expect ruling("unstunned", ["unstunned", "stunned"]) == :accepted
  expect ruling("stunned", ["unstunned", "stunned"]) == :refused(["stunned"])
  expect ruling("unstunned", ["post-cut stun", "stunned"]) == :not_recorded("unstunned")
  expect ruling("unstunned", []) == :not_recorded("unstunned")
  expect ruling("stunned", ["unstunned"]) == :not_recorded("stunned")
  expect ruling("unknown", ["unstunned", "stunned"]) == :not_recorded("unknown")
}

test "if the register has only refused methods, nothing that the supplier states helps" {
  expect ruling("unstunned", ["stunned"]) == :overruled("unstunned", ["stunned"])
  expect ruling("unknown", ["stunned", "gas"]) == :overruled("unknown", ["stunned", "gas"])
  expect ruling("gas", ["stunned", "gas"]) == :refused(["gas"])
}

test "a policy is read" {
  expect parse(`{"certifier": "P", "accepted_methods": ["unstunned"]}`)
    == Policy { certifier: "P", accepted_methods: ["unstunned"] }
}

test "a policy that's incomplete, or has a rule that we don't know, is refused" {
  source = each(
    `{"certifier": "P"}`,
    `{"certifier": " ", "accepted_methods": ["unstunned"]}`,
    `{"certifier": "P", "accepted_methods": []}`,
    `{"certifier": "P", "accepted_methods": [""]}`,
    `{"certifier": "P", "accepted_methods": ["unstunned"], "max_age_days": 5}`,
  )
  expect parse(source) fails json.Error { .. }
}
