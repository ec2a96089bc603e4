// What the page says.
import ../casting { Casting, ends_as_foretold }
import ../causes { Cause }
import ../cell
import ../changes { has_wet_feeder }
import ../drafting { Tool }
import ../patterns { Pattern }
import ../report { Report }

pub table tool_name(tool: Tool) -> Str {
  :casting    => "Casting"
  :feeder     => "Feeder"
  :insulation => "Insulate"
  :chill      => "Chill"
  :eraser     => "Erase"
}

pub table tool_hint(tool: Tool) -> Str {
  :casting    => "Draw the shape that you want to keep."
  :feeder     => "Add spare liquid. It has to touch the casting, and freeze after it."
  :insulation => "Keep a feeder or a thin neck warm, even during a pour."
  :chill      => "Freeze a heavy part early with a cold block, even during a pour."
  :eraser     => "Rub out rigging. Start on the casting to rub that out too."
}

pub table lesson(pattern: Pattern) -> Str? {
  :dumbbell          => "A thin bar freezes long before a heavy ball does. What will feed the far one?"
  :ingot             => "A feeder has to outlast its casting, and bare sand cools this one too fast."
  :anvil             => "The foot is fed through the waist. Can you make the foot freeze first?"
  :bell              => "A bell is thickest at its lip, which is as far from the feeder as can be."
  :flywheel          => "The hub is a hot spot, and so is each place where a spoke meets the rim."
  :your_own or :sent => none
}

pub table cause_name(cause: Cause) -> Str {
  :never_fed           => "Never touched a feeder"
  :path_closed(_)      => "Its path closed"
  :feeder_ran_short(_) => "Its feeder ran short"
}

pub table cause_advice(cause: Cause) -> Str {
  :never_fed           => "Draw a feeder that touches this part."
  :path_closed(_)      => "Keep the path warm, or chill this part so that it freezes first."
  :feeder_ran_short(_) => "Make the feeder larger, or insulate it so that it lasts."
}

// With `beside`, this is rounded so that the two figures add up to the figure for their sum.
pub fn square_mm(specks: Int, beside: Int = 0) -> Text {
  amount = tenths(specks + beside) - tenths(beside)
  "{amount / 10}.{amount % 10} mm²"
}

fn tenths(specks: Int) -> Int { (specks * 10 + cell.room / 2) / cell.room }

// A casting is scrap once its cavities total this many specks, however small each of them is.
const cavity_limit = cell.room

pub type Tone = plain | good | bad
pub data Verdict { headline: Text, detail: Text, tone: Tone = :plain }

pub fn verdict(latest: Report) -> Verdict {
  match latest.stage {
    :empty => Verdict { headline: "The mold is empty", detail: advice(latest) }
    :filling => Verdict { headline: "Pouring", detail: "The mold is filling with bronze." }
    :freezing => while_freezing(latest)
    :solid => inspection(latest)
  }
}

// What she's told, set beside the metal itself.
pub proof fn verdict_is_deserved(latest: Report, casting: Casting) {
  require latest.is_true_of(casting)

  spec cells = casting.melt.cells
  spec said = verdict(latest)

  spec in_casting = cells.sum(it => if it.part == :casting { it.cavity } else { 0 })

  // A solid casting is scrapped just when some pocket has left half a square millimeter or more, or
  // its cavities total a whole one.
  claim if latest.stage == :solid {
    if (any it in casting.feeding.starvations {
      it.places.sum(at => cells[at].cavity) * 2 >= cell.room
    }) {
      said.tone == :bad and said.headline.starts_with("Scrap")
    } else if in_casting >= cell.room {
      said.tone == :bad and said.headline == "Scrap: too many pinholes"
    } else {
      said.tone == :good and said.headline.starts_with("Sound")
    }
  }

  // While it freezes, she's warned just when what's been cut off must end in one of those ways.
  claim if latest.stage == :freezing {
    if (any it in casting.feeding.starvations { it.specks * 2 >= cell.room }) {
      said.tone == :bad
    } else if casting.feeding.starvations.sum(it => it.specks) >= cell.room {
      said.tone == :bad and said.headline == "Too many pinholes"
    } else {
      said.tone == :plain
    }
  }

  // If there are such pockets, she's given their number, whatever the pinholes come to. It isn't a
  // count of the cavities, since one pocket may leave many.
  spec starved = casting.feeding.starvations.filter(it => it.specks >= cell.room / 2).size
  claim if said.tone == :bad and starved > 0 {
    said.headline.contains(starved.with_noun("pocket", "pockets"))
  }

  // Whatever the record says, no casting passes that's still wet, or has a cell that's half empty.
  claim if said.tone == :good {
    every here in cells {
      here.liquid == 0 and (here.part != :casting or here.cavity * 2 < cell.room)
    }
  }

  // Nor does one pass with a square millimeter of cavity in it.
  claim if said.tone == :good or said.headline.starts_with("Sound") { in_casting < cell.room }
}

// It's called plain "Sound" just when it's solid, and has no cavity at all.
pub proof fn sound_means_sound(latest: Report, casting: Casting) {
  require latest.is_true_of(casting)

  claim (verdict(latest).headline == "Sound")
    == (latest.stage == :solid
      and every here in casting.melt.cells { here.part != :casting or here.cavity == 0 })

  // A hollow is a cavity, so a casting that has none has no labels either.
  ends_as_foretold(casting)
}

// She's told "Fed so far" just until something is cut off, and so only while all the liquid is fed.
pub proof fn fed_means_fed(latest: Report, casting: Casting) {
  require latest.is_true_of(casting) and latest.stage == :freezing

  spec is_called_fed = verdict(latest).headline == "Fed so far"
  claim is_called_fed == casting.feeding.starvations.is_empty()
  claim if is_called_fed {
    every pocket in casting.melt.pockets { has_wet_feeder(casting.melt.cells, pocket.places) }
  }
}

fn advice(latest: Report) -> Str {
  if latest.casting_area == 0 { return "Draw a shape with the Casting brush." }
  if latest.feeder_area == 0 { return "It has no feeder yet, so it will freeze hollow." }
  "Rig it to freeze toward a feeder, and pour."
}

fn while_freezing(latest: Report) -> Verdict {
  if not latest.has_starved {
    return Verdict { headline: "Fed so far", detail: "The liquid has a path to a feeder." }
  }

  if not latest.hollows.is_empty() {
    return Verdict {
      headline: "{latest.hollows.size.with_noun("pocket", "pockets")} cut off",
      detail: "With no path to a feeder, {square_mm(owed(latest))} must end up hollow.",
      tone: :bad,
    }
  }

  if latest.foretold >= cavity_limit {
    return Verdict {
      headline: "Too many pinholes",
      detail: "They must come to {against_limit(latest.foretold)}.",
      tone: :bad,
    }
  }

  Verdict {
    headline: "Only pinholes so far",
    detail: "What has been cut off is too small to scrap the casting.",
  }
}

fn inspection(latest: Report) -> Verdict {
  if not latest.hollows.is_empty() {
    return Verdict {
      headline: "Scrap: {latest.hollows.size.with_noun("pocket", "pockets")} starved",
      detail: "Starved pockets left {square_mm(latest.ledger.casting_cavity)} of cavity.",
      tone: :bad,
    }
  }

  if latest.ledger.casting_cavity >= cavity_limit {
    return Verdict {
      headline: "Scrap: too many pinholes",
      detail: "They come to {against_limit(latest.ledger.casting_cavity)}.",
      tone: :bad,
    }
  }

  Verdict {
    headline: if latest.ledger.casting_cavity == 0 { "Sound" } else { "Sound, but for pinholes" },
    detail: "The casting is {latest.yield_percent()}% of the mold. Can you feed it with less?",
    tone: :good,
  }
}

fn against_limit(specks: Int) -> Text {
  "{square_mm(specks)} in all, and a casting has to stay under {square_mm(cavity_limit)}"
}

fn owed(latest: Report) -> Int { latest.hollows.sum(it => it.specks) }
