// The table's tiebreakers. Every state is tried in all of them, but any other row only in those
// that help to choose among the states that it looks like.
import ./lab { Lab }
import ./machine { State }
import ./notebook { Entry }
import ./registers { Command, Reading }

// Each new reading along an experiment, with the position of the write that brought it.
type Changes = List<(Int, Reading)>

// A number that stands for some Changes, so that cells are small and quick to compare.
type Answer = u32
const no_change: Answer = 0

// A state's answer to each tiebreaker, and how many of those showed a change.
type Profile { entry: Entry, answers: List<Answer> = [], eventful: Size = 0 }

pub type Tiebreakers {
  // A tiebreaker is known by the position of its experiment here.
  experiments: List<List<Command>> = [],
  // The tiebreakers, ending with the one that was last added or last settled a row. Rows that come
  // together tend to lead to the same few states.
  by_last_use: List<Int> = [],
  profiles: List<Profile> = [],
  answer_for: Map<Changes, Answer> = Map.of_pairs([([], no_change)]),
  // How many writes a row may spend on choosing. Where a wrong write shows nothing, as in a lock,
  // each tiebreaker rules out just one state, and trying them all would cost the cube of the lock's
  // length.
  tiebreak_writes: Size,
}

// The states that a row could still be, of the first `compared` that it looks like.
pub type Shortlist {
  entry: Entry,
  answers: List<(Int, Answer)> = [],
  candidates: List<State> = [],
  compared: Size = 0,
  spent: Size = 0,
}

pub fn Shortlist.new(entry: Entry) -> Shortlist { Shortlist { entry } }

// Forgets which states the row looked like, but not its answers.
pub fn Shortlist.restart(edit self) {
  @candidates.clear()
  @compared = 0
}

pub fn Tiebreakers.new(tiebreak_writes: Size) -> Tiebreakers { Tiebreakers { tiebreak_writes } }

pub fn Tiebreakers.count(self) -> Size { @experiments.size }

// States are added in the order of their numbers.
pub fn Tiebreakers.add_state(edit self, edit lab: Lab, entry: Entry) {
  @profiles.push(Profile { entry })
  @fill(edit lab, @profiles.size - 1)
}

// Adds a tiebreaker that tells a row from the state that it was taken for.
pub fn Tiebreakers.add(
  edit self,
  edit lab: Lab,
  take experiment: List<Command>,
  edit shortlist: Shortlist,
) {
  @by_last_use.push(@experiments.size)
  @experiments.push(experiment)
  for state in 0..@profiles.size { @fill(edit lab, state) }
  @ask(edit lab, edit shortlist, @experiments.size - 1)
}

// Returns the state that a row is taken for, or none if it differs from all of `lookalikes`. Until
// its shortlist is restarted, that list may only grow.
pub fn Tiebreakers.choose(
  edit self,
  edit lab: Lab,
  edit shortlist: Shortlist,
  lookalikes: [State],
) -> State? {
  for state in lookalikes[shortlist.compared..] {
    profile = @profiles[state]
    if shortlist.answers.all(((tiebreaker, answer)) => profile.answers[tiebreaker] == answer) {
      shortlist.candidates.push(state)
    }
  }

  shortlist.compared = lookalikes.size
  for rank in reverse 0..@experiments.size {
    if shortlist.candidates.size <= 1 or shortlist.spent >= @tiebreak_writes { break }
    tiebreaker = @by_last_use[rank]
    first = @profiles[shortlist.candidates[0]].answers[tiebreaker]
    if shortlist.candidates.all(state => @profiles[state].answers[tiebreaker] == first) { continue }
    @ask(edit lab, edit shortlist, tiebreaker)
    shortlist.spent += @experiments[tiebreaker].size
    if shortlist.candidates.size == 1 { @by_last_use.push(@by_last_use.remove(rank)) }
  }

  // If several are left, the row has shown little, so the best guess is the state that shows least.
  shortlist.candidates.min_by(state => @profiles[state].eventful)
}

// Tries a row in every tiebreaker, and returns whether one tells it from the state that it was
// taken for.
pub fn Tiebreakers.rule_out(
  edit self,
  edit lab: Lab,
  edit shortlist: Shortlist,
  taken_for: State,
) -> Bool {
  for tiebreaker in 0..@experiments.size { @ask(edit lab, edit shortlist, tiebreaker) }
  if shortlist.candidates.has(taken_for) { return false }

  // A wrong guess is dear, so many of them bring back the whole search, but a few odd ones don't.
  if not shortlist.candidates.is_empty() { @tiebreak_writes += @tiebreak_writes / 16 }
  true
}

fn Tiebreakers.ask(edit self, edit lab: Lab, edit shortlist: Shortlist, tiebreaker: Int) {
  answer = @answer(edit lab, shortlist.entry, tiebreaker)
  shortlist.answers.push((tiebreaker, answer))
  shortlist.candidates.retain(state => @profiles[state].answers[tiebreaker] == answer)
}

fn Tiebreakers.fill(edit self, edit lab: Lab, state: Int) {
  for tiebreaker in @profiles[state].answers.size..@experiments.size {
    answer = @answer(edit lab, @profiles[state].entry, tiebreaker)
    @profiles[state].answers.push(answer)
    if answer != no_change { @profiles[state].eventful += 1 }
  }
}

fn Tiebreakers.answer(edit self, edit lab: Lab, from: Entry, tiebreaker: Int) -> Answer {
  var changes: Changes = [], entry = from
  for at, command in @experiments[tiebreaker] {
    before = lab.reading(entry)
    entry = lab.step(entry, command)
    if lab.reading(entry) != before { changes.push((at, lab.reading(entry))) }
  }

  @answer_for.get_or_insert(changes, u32(@answer_for.size))
}
