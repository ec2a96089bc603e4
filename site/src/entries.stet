// The list of why each hollow starved. It's about the latest moment, whichever one is shown.
import ./casting { Casting, hollows_of }
import ./causes { Cause }
import ./grid { Place }
import ./labels
import ./report
import ./timeline { Timeline }

// `hollow` is its position among the casting's hollows, and `tick` is when it was cut off.
// `last_fed` is the moment before that, or the first if it never was fed.
pub data Entry {
  key hollow: Int,
  specks: Int,
  tick: Int,
  percent_solid: Int,
  cause: Cause,
  last_fed: Size,
}

pub fn list(timeline: Timeline) -> List<Entry> {
  spec starved = hollows_of(timeline.latest().feeding)

  // Up to twelve hollows are listed, once each, and only the smallest are left out.
  claim result.size == min(starved.size, 12) and result.all_distinct(it => it.hollow)
  claim every k, hollow in starved {
    (any it in result { it.hollow == k }) or every it in result { it.specks >= hollow.specks }
  }

  // Each has its own hollow's size and cause.
  claim every it in result {
    0 <= it.hollow < starved.size
      and (it.specks, it.tick) == (starved[it.hollow].specks, starved[it.hollow].tick)
      and it.cause == timeline.latest().findings[it.hollow].cause
  }

  // They're in the order that they were cut off, and the larger is first on a tie.
  claim every k in 1..result.size {
    result[k - 1].tick < result[k].tick
      or (result[k - 1].tick == result[k].tick and result[k - 1].specks >= result[k].specks)
  }

  casting = timeline.latest()
  hollows = casting.hollows()
  labeled = labels.largest(report.hollows(casting))
  unsorted = labeled.map(k => Entry {
    hollow: k,
    specks: hollows[k].specks,
    tick: hollows[k].tick,
    percent_solid: report.percent_solid(casting.findings[k].solid, casting),
    cause: casting.findings[k].cause,
    last_fed: timeline.moment_before(hollows[k].tick),
  })

  prove every k, hollow in starved {
    labeled.has(k) or every it in unsorted { it.specks >= hollow.specks }
  }

  prove every n, k in labeled { unsorted[n].hollow == k }
  unsorted.sorted_by(it => (it.tick, -it.specks))
}

// A choke as it's shown in the picture. `number` is that of its entry, from 1. `anchor` is
// the cell of the casting that it goes with, which is the one beside it if it's in a feeder.
pub data NumberedChoke { hollow: Int, number: Int, at: Place, anchor: Place }

pub fn chokes(listed: [Entry], casting: Casting) -> List<NumberedChoke> {
  var found = List<NumberedChoke>()
  for k, entry in listed {
    if entry.cause.choke() is some(choke) {
      anchor = if casting.melt.cells[choke.at].part == :casting { choke.at } else { choke.beside }
      found.push(NumberedChoke { hollow: entry.hollow, number: k + 1, at: choke.at, anchor })
    }
  }

  found
}
