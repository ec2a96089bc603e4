import shading { vec2 }
import ./mold { Material }
import ./shapes { box, disk }
import ./tests/helpers/sketch { at }

// A ball under a small feeder. It's solid after about 150 moments.
fn ball() -> Mold {
  var mold = Mold()
  mold.paint(disk(vec2(30, 34), 7), :casting)
  mold.paint(disk(vec2(30, 24), 5), :feeder)
  mold
}

fn finish_winding(edit timeline: Timeline) {
  while timeline.is_catching_up() { timeline.step() }
}

type Rigging = chill | insulation | sand

fn with_rigging(take mold: Mold, rigging: Rigging, left: Int) -> Mold {
  area = box(F32(left), 30, F32(left + 12), 46)
  match rigging {
    :chill => mold.paint(area, :chill)
    :insulation => mold.paint(area, :insulation)
    :sand => mold.erase(area, :chill)
  }

  mold
}

type Left = Int where 14 <= it <= 34
type Steps = Int where 1 <= it <= 70
type Move = run(Steps) | wind(u8) | catch_up | refit(Rigging, Left) | try_out(Rigging, Left)
type Moves = List<Move> where it.size <= 12

// The slow model is the list of the molds that each moment ended with, and pours them afresh. So it
// never hears of a change that was taken back within its moment.
fn poured_afresh(script: [Mold]) -> (Casting, Currents) {
  var casting = Casting.pour(ball(), 1), currents = Currents(1)
  for moment, mold in script {
    if moment > 0 {
      for _ in 0..min(1 + casting.ticks / 600, 8) {
        if not casting.is_solid() { casting.tick() }
      }

      currents.step(casting)
    }

    casting.refit(mold)
  }

  (casting, currents)
}

test "however she winds, runs and rigs it, each moment is that of a pour that was never wound" (
  moves: Moves,
) {
  set_time_limit(360s)
  var timeline = Timeline(ball(), 1), script: List<Mold> = [ball()], moment = 0
  for move in [Move.run(65)] + moves {
    match move {
      :run(steps) => {
        finish_winding(edit timeline)
        for _ in 0..steps {
          if timeline.casting().is_solid() { break }
          timeline.step()
          moment += 1
          if moment == script.size { script.push(script[moment - 1]) }
        }
      }
      :wind(to) => {
        moment = Int(to) % script.size
        timeline.wind(moment)
      }
      :catch_up => finish_winding(edit timeline)
      :refit(rigging, left) => {
        mold = with_rigging(timeline.mold(), rigging, left)
        timeline.refit(mold)
        script.truncate(moment + 1)
        script[moment] = mold
      }
      :try_out(rigging, left) => {
        for mold in [with_rigging(script[moment], rigging, left), script[moment]] {
          timeline.refit(mold)
        }

        script.truncate(moment + 1)
      }
    }

    expect (timeline.moment, timeline.latest_moment()) == (moment, script.size - 1)
    expect timeline.mold() == script[moment]
    if timeline.is_catching_up() { continue }
    (casting, currents) = poured_afresh(script[..moment + 1])
    expect timeline.casting() == casting and timeline.currents().motes == currents.motes
  }
}

test "a chill that's rubbed out leaves its place cold only if it stayed, in the replay too" {
  stay = each(0, 1)
  var timeline = Timeline(ball(), 1), untouched = Timeline(ball(), 1)
  for moment in 0..40 {
    if moment == 30 { timeline.refit(with_rigging(ball(), :chill, 20)) }
    if moment == 30 + stay {
      timeline.refit(ball())
      expect (timeline.casting().heat.temperatures[at(30, 41)] == 20.0) == (stay > 0)
    }

    timeline.step()
    untouched.step()
  }

  first = copy timeline.casting()
  timeline.wind(10)
  while timeline.moment < 40 { timeline.step() }
  expect timeline.casting() == first and (first == untouched.casting()) == (stay == 0)
}

test "a long pour keeps only so many stills, and they stay evenly spread" {
  set_time_limit(120s)
  var timeline = Timeline(ball(), 1)
  for moment in 1..=10_000 {
    timeline.shown.moment = moment
    if moment % moments_between_stills == 0 { timeline.keep_still() }
  }

  moments = timeline.stills.map(it => it.moment)
  expect moments.size == 32 and moments[0] == 0 and moments[31] == 9960
  for k in 1..32 { expect moments[k] - moments[k - 1] <= 2 * 10_000 / 31 }
}
