import ./design { Design }
import ./takeoffs { Attempt }
import ./tuning

fn usual_level() -> Level { Level(Design(), tuning.textbook(Design())) }

test "a player who presses and lets go on the same frames as the script gets the same run" {
  level = usual_level()
  (takeoff, frames) = (each(0, 36, 49, 50), each(1, 5, 200))
  var turn = Turn()
  while not turn.is_over() {
    if turn.run.frame == takeoff { turn.press() }
    if turn.run.frame == takeoff + frames { turn.release() }
    turn.advance(level)
  }

  scripted = takeoffs.trace_attempt(level, Attempt { takeoff, press: :tapped(frames) })
  expect turn.earlier + [turn.run] == scripted and turn.pressed_on == takeoff
}

test "a press between two frames isn't lost" {
  var turn = Turn()
  turn.press()
  turn.release()
  turn.advance(usual_level())
  expect turn.run.takeoff == 0 and turn.flight().size == 2
}
