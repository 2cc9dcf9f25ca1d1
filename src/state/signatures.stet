// Signing a substitution, and the changes that take back a signature that's waiting for the other.
part of state

pub fn State.sign_substitution(edit self, id: Str, signature: Signature) -> Substitution {
  // So it comes after the cutoff of every batch that's been released.
  claim if succeeds and result.approval.is_complete() {
    (old @last_approval) + 1ms <= result.approved_at and result.approved_at == @last_approval
  }

  var signed = error.found(@substitutions.get(id))
  signed.approval.sign(signature)
  if signed.approval.is_complete() {
    @last_approval = max(signature.at, @last_approval + 1ms)
    signed.approved_at = @last_approval
  }

  @substitutions.put(id, signed)
  signed
}

// Takes back the signatures of someone who has lost their role, where the other is still to come.
pub fn State.retract_signatures(edit self, member_id: Str) {
  for key in @menus.all().keys() {
    _ = @menus.update(key, each => each.retract_signature(member_id))
  }

  for id in @substitutions.all().keys() {
    _ = @substitutions.update(id, each => each.approval.retract(member_id))
  }
}

// A signature that's waiting for the other was given for the labels as they were.
pub fn State.relabel(edit self, id: Str, label: Label, recorded_by: Str) {
  was = error.found(@ingredients.get(id))
  var now = copy was
  now.relabel(label, recorded_by)
  if now.label == was.label { return }

  @ingredients.put(id, now)
  for key, each in @substitutions.all().to_map() {
    if [each.original, each.substitute].has(was.number) and not each.approval.is_complete() {
      @substitutions.put(key, Substitution { ..each, approval: Approval() })
    }
  }
}
