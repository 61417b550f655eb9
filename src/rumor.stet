// Tries the sequences that are said to set off the dance.
import ./lab { Lab }
import ./machine { Machine }
import ./notebook
import ./registers { Command }

pub type Rumor = List<Command>

// `danced_after` is how many of the writes had been sent when the robot first danced, if it did.
pub data Verdict { writes: Rumor, danced_after: Size? }

// Whether the robot was read after a reset and these writes, and was dancing or wasn't.
pub spec fn saw(lab: Lab, writes: [Command], is_dancing: Bool) -> Bool {
  any seen in lab.probe.sightings {
    seen.writes == writes and seen.reading.is_dancing() == is_dancing
  }
}

proof fn stays_seen(earlier: Lab, lab: Lab, writes: [Command], is_dancing: Bool) {
  about lab.grew_from(earlier), saw(earlier, writes, is_dancing)
  claim if lab.grew_from(earlier) and saw(earlier, writes, is_dancing) {
    saw(lab, writes, is_dancing)
  }
}

// Whether the robot was read after a reset and after each of the writes, and bore the verdict out.
pub spec fn Verdict.was_seen(self, lab: Lab) -> Bool {
  (@danced_after else 0) <= @writes.size and every length in 0..=@writes.size {
    if @danced_after is some(first) {
      if length <= first {
        saw(lab, @writes[..length], length == first)
      } else {
        lab.has_seen(@writes[..length])
      }
    } else {
      saw(lab, @writes[..length], false)
    }
  }
}

// Whether that's so of a verdict for each rumor, in their order.
pub spec fn are_settled(lab: Lab, rumors: [Rumor], verdicts: [Verdict]) -> Bool {
  verdicts.size == rumors.size and every at in 0..rumors.size {
    verdicts[at].writes == rumors[at] and verdicts[at].was_seen(lab)
  }
}

// Whether someone who replayed the writes on this robot would first see it dance just when the
// verdict says, or never if it says so.
pub spec fn Verdict.is_true_of(self, robot: Machine) -> Bool {
  if @danced_after is some(first) {
    first <= @writes.size
      and robot.reading_after(@writes[..first]).is_dancing()
      and every length in 0..first { not robot.reading_after(@writes[..length]).is_dancing() }
  } else {
    every length in 0..=@writes.size { not robot.reading_after(@writes[..length]).is_dancing() }
  }
}

// Tries each rumor from reset and to its end, whatever the robot shows on the way.
pub fn try_all(edit lab: Lab, rumors: [Rumor]) -> List<Verdict> {
  claim lab.grew_from(old lab)
  claim are_settled(lab, rumors, result)

  var verdicts = List<Verdict>()
  for writes in rumors { verdicts.push(try_one(edit lab, writes)) }

  verdicts
}

fn try_one(edit lab: Lab, writes: Rumor) -> Verdict {
  claim lab.grew_from(old lab)
  claim result.writes == writes and result.was_seen(lab)

  var entry = notebook.start
  var danced_after: Size? = if lab.reading(entry).is_dancing() { 0 } else { none }
  for done, command in writes {
    invariant lab.has(entry) and lab.writes(entry) == writes[..done]
    invariant if danced_after is some(first) { first <= done and saw(lab, writes[..first], true) }
    invariant every length in 0..(danced_after else done + 1) { saw(lab, writes[..length], false) }

    entry = lab.step(entry, command)
    if danced_after is none and lab.reading(entry).is_dancing() { danced_after = done + 1 }
  }

  Verdict { writes, danced_after }
}
