// Each account has one role, which is saved as its rank (`user.role`).

pub type Role = instructor | head_guide

// The gap is for roles that are added later, since a saved rank can't change its meaning.
pub table Role.rank(self) -> Int {
  :instructor => 0
  :head_guide => 5
}

pub fn with_rank(rank: Int) -> Role {
  if is_head_guide(rank) { :head_guide } else { :instructor }
}

pub fn is_head_guide(rank: Int) -> Bool { rank >= Role.head_guide.rank() }

// The rules and the mutations both call `is_head_guide`, so only this would notice a slip in it.
claim every role: Role { is_head_guide(role.rank()) == (role == :head_guide) }
