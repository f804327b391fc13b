// Who may see and do what. Queries and mutations get their rows from these functions, and don't
// test the user themselves. An export that's only for agents takes `Staff` in place of `User`.
import server/backend { User }
import ./roles { Role }

pub fn is_agent(user: User) -> Bool { user.role >= Role.agent.rank() }
pub fn is_admin(user: User) -> Bool { user.role >= Role.admin.rank() }
