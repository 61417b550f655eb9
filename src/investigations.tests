// Runs a whole investigation, for the tests of the detective and of the manual.
import ./attack { Effort }
import ./detective { Findings, investigate }
import ./machine { Machine }
import ./registers { Bus }
import ./robot { Robot }
import ./rumor { Rumor }
import ./spy { Spy }

pub fn findings_for(wiring: Machine, effort: Effort, rumors: [Rumor] = []) -> Findings {
  with Bus = Robot.new(wiring) { investigate(wiring.commands, effort, rumors) }
}

// The same, with a spy in the robot's place.
pub fn spy_on(wiring: Machine, effort: Effort, rumors: [Rumor] = []) -> (Findings, Spy) {
  var spy = Spy { wiring }
  findings = with Bus = edit spy { investigate(wiring.commands, effort, rumors) }
  (findings, spy)
}
