// The list of why each hollow starved. It's about the latest moment, whichever one is shown.
import ./casting { Casting }
import ./causes { Cause }
import ./grid { Place }
import ./labels
import ./report
import ./timeline { Timeline }

// `hollow` is its position among the casting's hollows, and `tick` is when it was cut off.
// `last_fed` is the moment before that, or the first if it never was fed.
pub data Entry {
  key hollow: Int,
  specks: Int,
  tick: Int,
  percent_solid: Int,
  cause: Cause,
  last_fed: Size,
}

pub fn list(timeline: Timeline) -> List<Entry> {
  casting = timeline.latest()
  hollows = casting.hollows()
  labels.largest(report.marks(casting))
    .map(k => Entry {
      hollow: k,
      specks: hollows[k].specks,
      tick: hollows[k].tick,
      percent_solid: report.percent_solid(casting.findings[k].solid, casting),
      cause: casting.findings[k].cause,
      last_fed: timeline.moment_before(hollows[k].tick),
    })
    .sorted_by(it => (it.tick, -it.specks))
}

// A choke as it's marked in the picture. `number` is that of its entry, from 1. `anchor` is
// the cell of the casting that it goes with, which is the one beside it if it's in a feeder.
pub data Pin { hollow: Int, number: Int, at: Place, anchor: Place }

pub fn pins(listed: [Entry], casting: Casting) -> List<Pin> {
  var found = List<Pin>()
  for k, entry in listed {
    if entry.cause.choke() is some(choke) {
      anchor = if casting.melt.cells[choke.at].part == :casting { choke.at } else { choke.beside }
      found.push(Pin { hollow: entry.hollow, number: k + 1, at: choke.at, anchor })
    }
  }

  found
}
