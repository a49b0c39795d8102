// Which lists of shots an editor may ask about.
import error
import ./cut { Shot }
import ./takes { Slate }

pub type Shots = List<Shot> where 2 <= it.size <= 500, "must have 2 to 500 shots"

// Fails with 400 for the first shot that can't be used. `circles` is from `takes.circles`.
pub fn check(shots: [Shot], circles: Map<Slate, Bool>) {
  for at, shot in shots {
    position = at + 1
    error.check(shot.first_line <= shot.last_line, "shot {position} has its lines backward")
    is_circled = circles.get(shot.slate())
      else fail error.bad_request("shot {position} is from a take that doesn't exist")
    error.check(is_circled, "shot {position} isn't circled")
  }
}
