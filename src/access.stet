// Who may do what.

// Agents have role 0.
pub const staff_role = 1
pub const admin_role = 2
