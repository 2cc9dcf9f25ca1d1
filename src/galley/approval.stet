// The two signatures that something needs before the crew may eat it.
import error
import json { Json }
import server/store

pub type Office = head_cook | medic
pub data Signature is Json { id: Text, name: Text, office: Office, at: Moment }

pub type Approval {
  pub readonly head_cook: Signature? = none,
  pub readonly medic: Signature? = none,
}
  // One person can't give both signatures, even if their role changes in between.
  claim if @head_cook is some(first) and @medic is some(second) { first.id != second.id }
  claim if @head_cook is some(signature) { signature.office is :head_cook }
  claim if @medic is some(signature) { signature.office is :medic }

pub Approval is store.Row

pub fn Approval.new() -> Approval { Approval {} }

pub fn Approval.is_complete(self) -> Bool {
  claim result == (@head_cook is some(first) and @medic is some(second) and first.id != second.id)

  @head_cook is not none and @medic is not none
}

pub spec fn Approval.is_unsigned(self) -> Bool { @head_cook is none and @medic is none }

pub fn Approval.signatures(self) -> List<Signature> {
  [@head_cook, @medic].filter_map(signature => signature)
}

pub fn Approval.sign(edit self, signature: Signature) {
  // A signature never stands in for the other office's.
  claim if signature.office is :medic { @head_cook == old @head_cook } else { @medic == old @medic }

  if @is_complete() {
    fail error.conflict("both have already signed", code: "already_signed")
  }

  other = match signature.office {
    :head_cook => @medic
    :medic => @head_cook
  }

  if other?.id == signature.id {
    fail error.conflict("someone else has to give the other signature", code: "same_person")
  }

  match signature.office {
    :head_cook => @head_cook = signature
    :medic => @medic = signature
  }
}

// Takes back this member's signature, unless the approval is already complete.
pub fn Approval.retract(edit self, member_id: Str) {
  claim @is_complete() == (old self).is_complete()

  if @is_complete() { return }
  if @head_cook?.id == member_id { @head_cook = none }
  if @medic?.id == member_id { @medic = none }
}
