// Each account has one role, which an admin gives. It's saved as a rank (`user.role`), so a rank
// can never change its meaning. Whoever joins starts at rank 0.
import ./reading { ReaderRole }

pub table Role | rank: Int | title: Str {
  waiting      | 0         | "Waiting"
  tester       | 1         | "Tester"
  developer    | 2         | "Developer"
  analyst      | 3         | "Analyst"
  admin        | 5         | "Admin"
}

pub table with_rank(rank: Int) -> Role {
  1    => :tester
  2    => :developer
  3    => :analyst
  5    => :admin
  else => :waiting
}

claim every role: Role { with_rank(role.rank) == role }

// An admin is an analyst who also looks after the accounts.
pub fn Role.writes_rules(self) -> Bool { self is :analyst | :admin }

pub table Role.as_reader(self) -> ReaderRole? {
  :developer => :developer
  :tester    => :tester
  else       => none
}

// The rules about saved data call these two, as the code that they judge does, so a slip here
// would get past them.
claim every role: Role {
  role.writes_rules() == (role is not :waiting | :tester | :developer)
    and (role.as_reader() == some(:developer)) == (role is :developer)
    and (role.as_reader() == some(:tester)) == (role is :tester)
}
