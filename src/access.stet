// Who may do what. Handlers don't test a role themselves, and call `permit` inside their read or
// their change.
import error
import json { Json }
import ./galley/approval { Signature }
import ./state { State }

// An admin manages accounts, and has no say in the galley. A steward works the serving line.
pub type Role = admin | storekeeper | cook | head_cook | medic | steward

// The rank that server/members gives an admin. Everyone else has 0.
pub const admin_rank = 1

pub data Person is Json { id: Text, name: Text, role: Role }

pub type Action =
  | see_own_account
  | see_galley
  | record_label
  | check_label
  | plan_food
  | see_menus
  | keep_profiles
  | sign
  | reopen_meal
  | see_cards
  | file_substitution

pub table may(role: Role, action: Action) -> Bool {
  _                                    | :see_own_account                => true
  :storekeeper or :cook or :head_cook or :medic | :see_galley            => true
  :storekeeper                         | :record_label                   => true
  :storekeeper or :head_cook or :medic | :check_label                    => true
  :cook or :head_cook                  | :plan_food                      => true
  :cook or :head_cook or :medic        | :see_menus                      => true
  :medic                               | :keep_profiles                  => true
  :head_cook or :medic                 | :sign or :reopen_meal           => true
  :storekeeper or :cook or :head_cook or :medic or :steward | :see_cards => true
  :storekeeper or :cook or :head_cook  | :file_substitution              => true
  _                                    | _                               => false
}

// Returns the member who has this id, or fails with 403 if their role doesn't allow the action.
pub fn permit(state: State, member_id: Str, action: Action) -> Person {
  claim if succeeds { result.id == member_id and may(result.role, action) }

  member = state.staff.get(member_id) else fail not_allowed()
  if not may(member.role, action) { fail not_allowed() }
  Person { id: member_id, name: member.name, role: member.role }
}

// Returns a member's signature, or fails with 403 unless they're a head cook or a medic.
pub fn signature(state: State, member_id: Str, now: Moment) -> Signature {
  claim if succeeds {
    result.id == member_id and state.staff.row(member_id) is some(member) and match result.office {
      :head_cook => member.role is :head_cook
      :medic => member.role is :medic
    }
  }

  signer = permit(state, member_id, :sign)
  Signature {
    id: signer.id,
    name: signer.name,
    office: if signer.role is :medic { :medic } else { :head_cook },
    at: now,
  }
}

fn not_allowed() -> error.Error {
  error.forbidden("your role may not do that", code: "not_allowed")
}
