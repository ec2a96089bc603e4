// All the moments of one pour. The metal does the same thing whenever it's given the same events,
// so only those are kept, with a few copies of the metal to play them from.
import ./casting { Casting }
import ./currents { Currents }
import ./grid { Place }
import ./mold { Mold, Patch }

// Time moves on to the next moment, or she changes the chills and insulation.
type Event = step | refit(Patch)

// The pour after its first `played` events, which have brought it to this `moment`.
type Still { mold: Mold, casting: Casting, currents: Currents, played: Size = 0, moment: Size = 0 }
  // There's always a casting to judge.
  claim any at: Place { @casting.melt.cells[at].part == :casting }

fn Still.play(edit self, event: Event) {
  @played += 1
  match event {
    :step => {
      // Freezing slows as the mold warms and the shell thickens, so time is sped up to match.
      for _ in 0..min(1 + @casting.ticks / 600, 8) {
        if not @casting.is_solid() { @casting.tick() }
      }

      @currents.step(@casting)
      @moment += 1
    }
    :refit(patch) => {
      @mold.apply(patch)
      @casting.refit(@mold)
    }
  }
}

// What's known of a moment without playing it. `end` is how many events there are up to the last
// change that she made in it, and `solid` is in drops.
data Reading { end: Size, ticks: Int, solid: Int }

fn Reading.of(still: Still) -> Reading {
  solid = still.casting.melt.cells.sum(it => it.solid)
  Reading { end: still.played, ticks: still.casting.ticks, solid }
}

// A still takes about 4 MB. With this many, the five patterns have one for each second.
const most_stills = 32
const moments_between_stills = 60

// `moment` is the one that she has asked for, which `shown` may still be catching up with.
// `stills` are in order, from the one of the full mold.
pub type Timeline {
  events: List<Event> = [],
  readings: List<Reading>,
  stills: List<Still>,
  shown: Still,
  pub readonly moment: Size = 0,
}

pub fn Timeline.new(mold: Mold, seed: u32) -> Timeline {
  proved require mold.materials.has(:casting)

  full = Still { mold, casting: Casting.pour(mold, seed), currents: Currents(seed) }
  Timeline { readings: [Reading.of(full)], stills: [full], shown: full }
}

// ## Looking

pub fn Timeline.casting(self) -> read Casting { @shown.casting }
pub fn Timeline.currents(self) -> read Currents { @shown.currents }

// This doesn't wait for the metal to catch up.
pub fn Timeline.mold(self) -> Mold {
  var mold = @shown.mold
  for event in @events[@shown.played..@end()] {
    if event is :refit(patch) { mold.apply(patch) }
  }

  mold
}

// The furthest that the metal has got.
pub fn Timeline.latest(self) -> read Casting { @furthest().casting }

pub fn Timeline.solid_drops(self) -> Int { @readings[@moment].solid }
pub fn Timeline.latest_moment(self) -> Size { @readings.size - 1 }
pub fn Timeline.is_catching_up(self) -> Bool { @shown.played < @end() }

// The last moment before this tick had run, or else the first.
pub fn Timeline.moment_before(self, tick: Int) -> Size {
  @readings.find_last_where(it => it.ticks < tick) else 0
}

fn Timeline.end(self) -> Size { @readings[@moment].end }
fn Timeline.last_still(self) -> read Still { @stills[@stills.size - 1] }

fn Timeline.furthest(self) -> read Still {
  if @shown.played < @last_still().played { @last_still() } else { @shown }
}

// ## Moving

// Goes to the nearest still. Steps then bring the metal up to the moment.
pub fn Timeline.wind(edit self, moment: Size) {
  require moment <= @latest_moment()

  // She'll want to come back to the latest moment.
  @reach_latest()
  if @shown.played > @last_still().played { @keep_still() }

  @moment = moment
  nearest = @stills.last_where(it => it.played <= @end()) else panic("the first still is kept")
  if not nearest.played <= @shown.played <= @end() { @shown = nearest }
}

// This only has work to do if she has changed the rigging before the metal had caught up.
pub fn Timeline.reach_latest(edit self) {
  while @furthest().played < @events.size { @play_next() }
}

// Catches up a little, or else goes on to the next moment.
pub fn Timeline.step(edit self) {
  if @is_catching_up() {
    @play_next()
  } else if @moment < @latest_moment() {
    @moment += 1
    while @is_catching_up() { @play_next() }
  } else if not @shown.casting.is_solid() {
    @events.push(:step)
    @play_next()
    @readings.push(Reading.of(@shown))
    @moment += 1
  }
}

// Changes the rigging from this moment on, and drops the later ones.
pub fn Timeline.refit(edit self, mold: Mold) {
  (end, patch, was_caught_up) = (@end(), @mold().patch_to(mold), not @is_catching_up())
  @readings.truncate(@moment + 1)
  @stills.retain(it => it.played <= end)
  @events.truncate(end)
  @events.push(:refit(patch))
  @readings[@moment].end += 1
  if was_caught_up { @play_next() }
}

fn Timeline.play_next(edit self) {
  @shown.play(@events[@shown.played])
  if @shown.moment >= @last_still().moment + moments_between_stills { @keep_still() }
}

// To make room, it gives up the still that leaves the shortest gap, so they stay evenly spread.
fn Timeline.keep_still(edit self) {
  if @stills.size >= most_stills {
    spare = List
      .filled_by(@stills.size - 1, k => k + 1)
      .min_by(k => (@stills.get(k + 1)?.moment else @shown.moment) - @stills[k - 1].moment)
    @stills.remove(spare else panic("there's more than one still"))
  }

  @stills.push(@shown)
}
