// All the moments of one pour. The metal does the same thing whenever it's given the same events,
// so only those are kept, with a few copies of the metal to play them from.
import ./casting { Casting }
import ./currents { Currents }
import ./grid { Place }
import ./mold { Mold, Patch }

// Time moves on to the next moment, or she changes the chills and insulation.
type Event = step | refit(Patch)

// The pour after its first `played` events, which have brought it to this `moment`.
type Still { mold: Mold, casting: Casting, currents: Currents, played: Size = 0, moment: Size = 0 }
  // There's always a casting to judge.
  claim any at: Place { @casting.melt.cells[at].part == :casting }

fn Still.play(edit self, event: Event) {
  claim @played == old @played + 1
  claim @casting.feeding.carries_on_from(old @casting.feeding)
  claim if event is :refit(_) { @casting.differs_only_in_heat(old @casting) }

  @played += 1
  match event {
    :step => {
      // Freezing slows as the mold warms and the shell thickens, so time is sped up to match.
      for _ in 0..min(1 + @casting.ticks / 600, 8) {
        if not @casting.is_solid() { @casting.tick() }
      }

      @currents.step(@casting)
      @moment += 1
    }
    :refit(patch) => {
      @mold.apply(patch)
      @casting.refit(@mold)
    }
  }
}

fn Still.after(self, event: Event) -> Still {
  var next = self
  next.play(event)
  next
}

// What's known of a moment without playing it. `end` is how many events there are up to the last
// change that she made in it, and `solid` is in drops.
data Reading { end: Size, ticks: Int, solid: Int }

fn Reading.of(still: Still) -> Reading {
  solid = still.casting.melt.cells.sum(it => it.solid)
  Reading { end: still.played, ticks: still.casting.ticks, solid }
}

// A still takes about 4 MB. With this many, the five patterns have one for each second.
const most_stills = 32
const moments_between_stills = 60

// `moment` is the one that she has asked for, which `shown` may still be catching up with.
// `stills` are in order, from the one of the full mold. `past` is the pour as it stood after each
// number of events that has been played, which only the proofs keep.
pub type Timeline {
  events: List<Event> = [],
  readings: List<Reading>,
  stills: List<Still>,
  shown: Still,
  pub readonly moment: Size = 0,
  past: ProofOnly<List<Still>>,
}
  claim @past.size <= @events.size + 1 and every k, it in @past { it.played == k }
  claim every k in 1..@past.size { identical(@past[k], @past[k - 1].after(@events[k - 1])) }
  // Whatever is kept or shown is exactly as it was.
  claim every it in @stills { is_among(it, @past) }
  claim is_among(@shown, @past)
  claim @moment < @readings.size and @shown.played <= @readings[@moment].end
  claim @readings[@readings.size - 1].end == @events.size
  claim every k, later in @readings {
    every j in 0..k { @readings[j].end < later.end }
  }
  claim every k in 0..@readings.size - 1 { @readings[k].end < @past.size }
  // A pocket that has been cut off stays on record, with the same cavity, whatever she does later.
  claim every k, later in @past {
    every j in 0..k {
      later.casting.feeding.carries_on_from(@past[j].casting.feeding)
    }
  }

spec fn is_among(still: Still, past: [Still]) -> Bool {
  still.played < past.size and identical(still, past[still.played])
}

// The pour as it was at a moment, with any change that she made then. It's none only for the
// latest, if she has changed it before the metal had caught up.
spec fn Timeline.at(self, moment: Int) -> Still? { @past.get(@readings[moment].end) }

// It has the same first moments as the other, down to the last mote.
spec fn Timeline.begins_as(self, other: Timeline, moments: Int) -> Bool {
  moments <= @readings.size
    and every k in 0..moments { other.at(k) is none or identical(@at(k), other.at(k)) }
}

pub fn Timeline.new(mold: Mold, seed: u32) -> Timeline {
  proved require mold.materials.has(:casting)

  full = Still { mold, casting: Casting.pour(mold, seed), currents: Currents(seed) }
  Timeline { readings: [Reading.of(full)], stills: [full], shown: full, past: proof_only([full]) }
}

// ## Looking

pub fn Timeline.casting(self) -> read Casting { @shown.casting }
pub fn Timeline.currents(self) -> read Currents { @shown.currents }

// This doesn't wait for the metal to catch up.
pub fn Timeline.mold(self) -> Mold {
  var mold = @shown.mold
  for event in @events[@shown.played..@end()] {
    if event is :refit(patch) { mold.apply(patch) }
  }

  mold
}

// The furthest that the metal has got.
pub fn Timeline.latest(self) -> read Casting { @furthest().casting }

pub fn Timeline.solid_drops(self) -> Int { @readings[@moment].solid }
pub fn Timeline.latest_moment(self) -> Size { @readings.size - 1 }

pub fn Timeline.is_catching_up(self) -> Bool {
  // Once it has caught up, a moment that she has wound back to is exactly as it was.
  claim result or identical(@at(@moment), some(@shown))

  @shown.played < @end()
}

// The last moment before this tick had run, or else the first.
pub fn Timeline.moment_before(self, tick: Int) -> Size {
  @readings.find_last_where(it => it.ticks < tick) else 0
}

fn Timeline.end(self) -> Size { @readings[@moment].end }
fn Timeline.last_still(self) -> read Still { @stills[@stills.size - 1] }

fn Timeline.furthest(self) -> read Still {
  if @shown.played < @last_still().played { @last_still() } else { @shown }
}

// ## Moving

// Goes to the nearest still. Steps then bring the metal up to the moment.
pub fn Timeline.wind(edit self, moment: Size) {
  require moment <= @latest_moment()
  claim @moment == moment and @readings == old @readings
  claim @begins_as(old self, @readings.size)

  // She'll want to come back to the latest moment.
  @reach_latest()
  if @shown.played > @last_still().played { @keep_still() }

  end = @readings[moment].end
  nearest = @stills.last_where(it => it.played <= end) else panic("the first still is kept")
  if not nearest.played <= @shown.played <= end { @shown = nearest }
  @moment = moment
}

// This only has work to do if she has changed the rigging before the metal had caught up.
pub fn Timeline.reach_latest(edit self) {
  claim @moment == old @moment and @readings == old @readings
  claim @begins_as(old self, @readings.size)

  while @furthest().played < @events.size { @play_next() }
}

// Catches up a little, or else goes on to the next moment.
pub fn Timeline.step(edit self) {
  // A replay goes through the same moments, and a pour that has ended gets no other end.
  claim @begins_as(old self, old @readings.size)
  claim if (old self).at(old @readings.size - 1) is some(last) and last.casting.is_solid() {
    @readings == old @readings
  }

  claim if old @is_catching_up() {
    @moment == old @moment and @shown.played > old @shown.played
  } else {
    @moment == min(old @moment + 1, @readings.size - 1) and not @is_catching_up()
  }

  if @is_catching_up() {
    @play_next()
  } else if @moment < @latest_moment() {
    @moment += 1
    while @is_catching_up() { @play_next() }
  } else if not @shown.casting.is_solid() {
    @shown.play(:step)
    @events.push(:step)
    @past = proof_only(@past + [@shown])
    @readings.push(Reading.of(@shown))
    @moment += 1
    @keep_still_if_due()
  }
}

// Changes the rigging from this moment on, and drops the later ones.
pub fn Timeline.refit(edit self, mold: Mold) {
  // No earlier moment changes, and nor does any of the metal in this one.
  claim @moment == old @moment and @latest_moment() == @moment and @begins_as(old self, @moment)
  claim @shown.casting.differs_only_in_heat(old @shown.casting)

  (end, patch, was_caught_up) = (@end(), @mold().patch_to(mold), not @is_catching_up())
  @readings.truncate(@moment + 1)
  @stills.retain(it => it.played <= end)
  @events.truncate(end)
  @past = proof_only(@past[..min(end + 1, @past.size)])
  @events.push(:refit(patch))
  @readings[@moment].end += 1
  if was_caught_up { @play_next() }
}

fn Timeline.play_next(edit self) {
  require @is_catching_up()
  claim identical(self, Timeline { ..old self, shown: @shown, stills: @stills, past: @past })
  claim @past.size >= old @past.size and identical(@past[..old @past.size], old @past)
  claim @shown.played == old @shown.played + 1

  @shown.play(@events[@shown.played])
  @past = proof_only(if @shown.played < @past.size { @past } else { @past + [@shown] })
  @keep_still_if_due()
}

fn Timeline.keep_still_if_due(edit self) {
  if @shown.moment >= @last_still().moment + moments_between_stills { @keep_still() }
}

// To make room, it gives up the still that leaves the shortest gap, so they stay evenly spread.
fn Timeline.keep_still(edit self) {
  if @stills.size >= most_stills {
    spare = List
      .filled_by(@stills.size - 1, k => k + 1)
      .min_by(k => (@stills.get(k + 1)?.moment else @shown.moment) - @stills[k - 1].moment)
    @stills.remove(spare else panic("there's more than one still"))
  }

  @stills.push(@shown)
}
