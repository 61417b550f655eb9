// Tries the sequences that are said to set off the dance.
import ./lab { Lab }
import ./notebook
import ./registers { Command }

pub type Rumor = List<Command>

// `danced_after` is how many of the writes had been sent when the robot first danced, if it did.
pub data Verdict { writes: Rumor, danced_after: Size? }

// Tries each rumor from reset and to its end, whatever the robot shows on the way.
pub fn try_all(edit lab: Lab, rumors: [Rumor]) -> List<Verdict> {
  var verdicts = List<Verdict>()
  for writes in rumors { verdicts.push(try_one(edit lab, writes)) }

  verdicts
}

fn try_one(edit lab: Lab, writes: Rumor) -> Verdict {
  var entry = notebook.start
  var danced_after: Size? = if lab.reading(entry).is_dancing() { 0 } else { none }
  for done, command in writes {
    entry = lab.step(entry, command)
    if danced_after is none and lab.reading(entry).is_dancing() { danced_after = done + 1 }
  }

  Verdict { writes, danced_after }
}
