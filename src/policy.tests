fn ruling(stated: Text?, recorded: List<Text>) -> MethodRuling {
  Policy { certifier: "P", accepted_methods: ["unstunned", "post-cut stun"] }.rule_on_method(
    stated, recorded,
  )
}

test "if the supplier names no method, each recorded one has to be accepted" {
  expect ruling(none, ["unstunned", "post-cut stun"]) == :accepted
  expect ruling(none, ["unstunned", "stunned"]) == :ambiguous(["unstunned", "stunned"])
  expect ruling(none, ["stunned"]) == :refused(["stunned"])
  expect ruling(none, []) == :not_recorded(none)
}

test "the supplier's word can choose among recorded methods, but can't add one" {
  expect ruling("unstunned", ["unstunned", "stunned"]) == :accepted
  expect ruling("stunned", ["unstunned", "stunned"]) == :refused(["stunned"])
  expect ruling("unstunned", ["post-cut stun", "stunned"]) == :not_recorded("unstunned")
  expect ruling("unstunned", []) == :not_recorded("unstunned")
  expect ruling("stunned", ["unstunned"]) == :not_recorded("stunned")
  expect ruling("unknown", ["unstunned", "stunned"]) == :not_recorded("unknown")
}

test "if the register has only refused methods, nothing that the supplier states helps" {
  expect ruling("unstunned", ["stunned"]) == :overruled("unstunned", ["stunned"])
  expect ruling("unknown", ["stunned", "gas"]) == :overruled("unknown", ["stunned", "gas"])
  expect ruling("gas", ["stunned", "gas"]) == :refused(["gas"])
}

test "a policy is read" {
  expect parse(`{"certifier": "P", "accepted_methods": ["unstunned"]}`)
    == Policy { certifier: "P", accepted_methods: ["unstunned"] }
}

test "a policy that's incomplete, or has a rule that we don't know, is refused" {
  source = each(
    `{"certifier": "P"}`,
    `{"certifier": " ", "accepted_methods": ["unstunned"]}`,
    `{"certifier": "P", "accepted_methods": []}`,
    `{"certifier": "P", "accepted_methods": [""]}`,
    `{"certifier": "P", "accepted_methods": ["unstunned"], "max_age_days": 5}`,
  )
  expect parse(source) fails json.Error { .. }
}

fn policy_with(tolerance: Str) -> Policy {
  parse(
    `{"certifier": "P", "accepted_methods": ["M"], "weight_tolerance_percent": ` + tolerance + "}"
  )
}

test "the tolerance for weights is a whole number from 0 to 10" {
  for percent in 0..=10 {
    expect policy_with("{percent}").weight_tolerance_percent == percent
  }

  expect policy_with(
    each("11", "-1", "2.5", "2.0", `"2"`, "null", "true", "[2]")
  ) fails json.Error { .. }
}
