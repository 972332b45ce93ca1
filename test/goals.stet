// How the scripts in this folder say that they've failed. This has no `main`, so it isn't one.

pub data Missed { goal: Text }

pub fn demand(is_met: Bool, goal: Str) {
  if not is_met { fail Missed { goal } }
}
