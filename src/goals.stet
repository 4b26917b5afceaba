// What someone's promises are working toward. It's as private as they are.
import calls { Edit }
import server/backend { User }
import server/private_rows { Private }
import ./access
import ./state { State }

pub type Goal = state.Goal

export mutation set(user: User, edit db: State, change: Edit<Goal>) -> Goal {
  claim if change.over(access.goal_of(old db, user, user.id)) returns typed {
    succeeds and result == typed
  }

  claim if succeeds { access.visible_goal(db, user.id, user.id) == result }

  goal = change.over(access.goal_of(db, user, user.id))
  db.goals.put(user.id, Private(user.id, goal))
  goal
}
