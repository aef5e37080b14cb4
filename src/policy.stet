// The shop's own acceptance policy, and what it makes of the way that a batch was slaughtered.
import json { Json }
import ./records { Method }

pub type Tolerance = Int where 0 <= it <= 10

pub data Policy {
  certifier: Text,
  accepted_methods: List<Method>,
  weight_tolerance_percent: Tolerance? = none,  // Without it, weights are ignored.
}
  where not certifier.is_blank(), "the certifier can't be blank",
    not accepted_methods.is_empty(), "at least one method has to be accepted"

pub Policy is Json { null_is_none = false }

// An unknown field is refused, so that the shop can't believe in a rule that isn't applied.
pub fn parse(source: [u8]) -> Policy { json.decode_strict<Policy>(source) }

pub type MethodRuling =
  | accepted
  | refused(List<Text>)          // One of these was used, and the shop accepts none of them.
  | overruled(Text, List<Text>)  // The same, though the supplier states another.
  | ambiguous(List<Text>)        // One of these was used, and the shop accepts only some.
  | not_recorded(Text?)          // The register lacks the supplier's method, or has none at all.

// The register backs the method that was used, and the shop accepts it. If the supplier doesn't say
// which it was, it could be any that the register records.
pub spec fn is_acceptable(policy: Policy, stated: Text?, recorded: [Text]) -> Bool {
  match stated {
    some(method) => recorded.has(method) and policy.accepts(method)
    none => recorded.size > 0 and every method in recorded { policy.accepts(method) }
  }
}

// The register has only methods that the shop doesn't accept, whatever the supplier states. Or it
// has the one that the supplier states, and the shop doesn't accept that.
pub spec fn is_ruled_out(policy: Policy, stated: Text?, recorded: [Text]) -> Bool {
  (recorded.size > 0 and every method in recorded { not policy.accepts(method) })
    or (stated is some(method) and recorded.has(method) and not policy.accepts(method))
}

pub fn Policy.checks_weights(self) -> Bool { @weight_tolerance_percent is not none }

pub fn Policy.accepts(self, method: Str) -> Bool {
  claim result == any accepted in @accepted_methods { accepted == method }

  @accepted_methods.any(accepted => accepted == method)
}

// `stated` is the method in the supplier's record, and `recorded` has the register's for that site
// on that day.
pub fn Policy.rule_on_method(self, stated: Text?, recorded: [Text]) -> MethodRuling {
  claim (result is :accepted) == is_acceptable(self, stated, recorded)
  claim (result is :refused(_) | :overruled(_, _)) == is_ruled_out(self, stated, recorded)

  if recorded.is_empty() { return :not_recorded(stated) }

  is_any_accepted = recorded.any(method => @accepts(method))
  if stated is some(method) {
    if recorded.has(method) {
      return if @accepts(method) { :accepted } else { :refused([method]) }
    }

    return if is_any_accepted { :not_recorded(method) } else { :overruled(method, recorded) }
  }

  if recorded.all(method => @accepts(method)) { return :accepted }
  if is_any_accepted { :ambiguous(recorded) } else { :refused(recorded) }
}
