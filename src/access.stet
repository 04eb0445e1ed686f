// Who may see and do what. Queries and mutations get their rows from these functions, and don't
// test the user themselves. An export that takes `Staff` is only for instructors and admins.
import server/backend { User }
import ./roles { Role }

pub type Duty = prepare | front_desk | instruct

table is_duty_of(role: Role, duty: Duty) -> Bool {
  :student              | :prepare                 => true
  :reception            | :front_desk              => true
  :instructor or :admin | :front_desk or :instruct => true
  _                     | _                        => false
}

// No role both prepares rooms and inspects them.
claim every role: Role {
  not (is_duty_of(role, :prepare) and is_duty_of(role, :instruct))
}

pub fn has_duty(user: User, duty: Duty) -> Bool { is_duty_of(roles.with_rank(user.role), duty) }
