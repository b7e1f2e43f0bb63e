// What a round's answers add up to. `intended` has the analyst's outcome for each case, in order.
import ../share/reading { Choice, Finding, Misreading, ReaderRole, Verdict }

// One reader's choices in a round, by the position of the case.
pub data Reading { role: ReaderRole, choices: Map<Int, Choice> }

// `is_anyone_missing` says whether a named reader who isn't excused has yet to finish.
pub fn verdict(intended: [Int], readings: [Reading], is_anyone_missing: Bool) -> Verdict {
  spec all_match = every reading in readings {
    every case in 0..intended.size {
      if reading.choices.get(case) is some(choice) { choice == :outcome(intended[case]) }
    }
  }

  spec both_finished = every role: ReaderRole {
    any reading in readings {
      reading.role == role and every case in 0..intended.size { reading.choices.has(case) }
    }
  }

  claim (result is :understood) == (all_match and both_finished and not is_anyone_missing)
  claim (result is :misread) == not all_match

  // The harm to avoid is a rule that's passed though someone couldn't tell what it means, or though
  // two people would build different things from it.
  claim if result is :understood {
    every case in 0..intended.size {
      every one in readings {
        every other in readings {
          if one.choices.get(case) is some(a) and other.choices.get(case) is some(b) {
            a == b and a is not :cannot_tell
          }
        }
      }
    }
  }

  if not readings.all(reading => reading.matches(intended)) { return :misread }
  is_enough = has_finished(:developer, readings, intended.size)
    and has_finished(:tester, readings, intended.size)
  if is_enough and not is_anyone_missing { :understood } else { :too_few_answers }
}

fn Reading.matches(self, intended: [Int]) -> Bool {
  for case, outcome in intended {
    if @choices.get(case) is some(choice) and choice != :outcome(outcome) { return false }
  }

  true
}

fn has_finished(role: ReaderRole, readings: [Reading], case_count: Size) -> Bool {
  readings.any(reading => reading.role == role and reading.is_complete(case_count))
}

pub fn Reading.is_complete(self, case_count: Size) -> Bool {
  for case in 0..case_count {
    if not @choices.has(case) { return false }
  }

  true
}

// One reader's choice in one case.
pub data Vote { role: ReaderRole, choice: Choice }

pub fn finding(intended: Int, votes: [Vote]) -> Finding {
  claim result.answered == votes.size
  claim result.matching == votes.count(vote => vote.choice == :outcome(intended))
  claim result.is_split == (any one in votes {
    any other in votes { one.choice != other.choice }
  })

  claim every role: ReaderRole {
    every choice: Choice {
      spec agreed = (any vote in votes { vote.role == role }) and every vote in votes {
        if vote.role == role { vote.choice == choice }
      }

      result.misreadings.any(found => found.role == role and found.choice == choice)
        == (agreed and choice != :outcome(intended))
    }
  }

  // "All 3 developers" counts those who answered, and no role is highlighted twice.
  claim every found in result.misreadings {
    found.readers == votes.count(vote => vote.role == found.role)
  }

  claim result.misreadings.all_distinct(found => found.role)

  // The harm to avoid is a wrong answer in a case that draws nobody's attention.
  claim if (any vote in votes { vote.choice != :outcome(intended) }) {
    result.is_split or not result.misreadings.is_empty()
  }

  var misreadings = List<Misreading>()
  if misreading(:developer, intended, votes) is some(found) { misreadings.push(found) }
  if misreading(:tester, intended, votes) is some(found) { misreadings.push(found) }
  Finding {
    answered: votes.size,
    matching: votes.count(vote => vote.choice == :outcome(intended)),
    is_split: votes.any(vote => vote.choice != votes[0].choice),
    misreadings,
  }
}

// Returns what a whole role agreed on, if they did agree and the analyst meant something else.
fn misreading(role: ReaderRole, intended: Int, votes: [Vote]) -> Misreading? {
  choice = (try votes.first_where(vote => vote.role == role)).choice
  if choice == :outcome(intended) { return none }
  if votes.any(vote => vote.role == role and vote.choice != choice) { return none }
  Misreading { role, choice, readers: votes.count(vote => vote.role == role) }
}
