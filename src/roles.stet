// Each account has one role, which is saved as its rank (`user.role`). A higher role doesn't
// include a lower one, since only artists vote. An export that takes `Staff` is for coordinators
// alone.
pub table Role | label: Str {
  artist       | "Artist"
  designer     | "Lead designer"
  coordinator  | "Coordinator"
}

// The gaps are for roles that are added later, since a saved rank can't change its meaning.
pub table Role.rank(self) -> Int {
  :artist      => 0
  :designer    => 2
  :coordinator => 5
}

pub table with_rank(rank: Int) -> Role {
  5    => :coordinator
  2    => :designer
  else => :artist
}

claim every role: Role { with_rank(role.rank()) == role }
