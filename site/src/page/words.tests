import shading { Vec2 }
import ../report { Hollow, Ledger }

fn said(latest: Report) -> Text { "{verdict(latest).headline}: {verdict(latest).detail}" }

fn hollow(specks: Int) -> Hollow { Hollow { top: Vec2.zero(), specks, is_frozen: true } }

test "the verdict adds up the pockets that were cut off, and in the end counts pinholes too" {
  hollows: List<Hollow> = [hollow(7680), hollow(11_520)]
  expect said(Report { stage: :freezing, hollows, has_starved: true })
    == "2 pockets cut off: With no path to a feeder, 2.5 mm² must end up hollow."
  expect said(Report { stage: :solid, hollows, ledger: Ledger { casting_cavity: 19_968 } })
    == "Scrap: 2 pockets starved: Starved pockets left 2.6 mm² of cavity."
}

test "a casting is called sound without a qualm only if it has no cavity at all" {
  sound = Report { stage: :solid, casting_area: 300, feeder_area: 100 }
  expect said(sound) == "Sound: The casting is 75% of the mold. Can you feed it with less?"
  expect verdict(Report { ..sound, ledger: Ledger { casting_cavity: 1 } }).headline
    == "Sound, but for pinholes"
}

// A square millimeter is 7,680 specks, and one fewer is rounded to the same figure.
test "pinholes scrap a casting from exactly a square millimeter, and the feeders' cavity never does" {
  under = Ledger { casting_cavity: 7679, feeder_cavity: 999_999 }
  expect verdict(Report { stage: :solid, ledger: under }).headline == "Sound, but for pinholes"
  expect verdict(Report { stage: :freezing, has_starved: true, foretold: 7679 }).headline
    == "Only pinholes so far"
  expect verdict(Report { stage: :solid, ledger: Ledger { casting_cavity: 7680 } }).tone == :bad
}

test "too many pinholes are told with their total and the limit" {
  expect said(Report { stage: :freezing, has_starved: true, foretold: 11_520 })
    == "Too many pinholes: They must come to 1.5 mm² in all, and a casting has to stay under 1.0 mm²."
  expect said(Report { stage: :solid, ledger: Ledger { casting_cavity: 17_664 } })
    == "Scrap: too many pinholes: They come to 2.3 mm² in all, and a casting has to stay under 1.0 mm²."
}

test "an empty mold says what it lacks" {
  expect advice(Report {}) == "Draw a shape with the Casting brush."
  expect advice(Report { casting_area: 9 }) == "It has no feeder yet, so it will freeze hollow."
}

test "two parts are rounded so that they add up to their whole" {
  expect square_mm(1100) == "0.1 mm²" and square_mm(2200) == "0.3 mm²"
  expect square_mm(1100, beside: 1100) == "0.2 mm²"
}
