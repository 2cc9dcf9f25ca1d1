// Who may do what.

// An admin manages accounts, and has no say in the galley. A steward works the serving line.
pub type Role = admin | storekeeper | cook | head_cook | medic | steward

// The rank that server/members gives an admin. Everyone else has 0.
pub const admin_rank = 1
