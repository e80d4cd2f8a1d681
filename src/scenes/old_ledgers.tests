// Ledgers that earlier builds wrote, and then got SIGTERM. Never write their files again.
import server/scenarios
import ../main
import ./helpers { ask, chain, last_steps, play, roster_file, with_program, with_server }
import ./story { play_story_to, story_seals }

with scenarios

fn with_old_ledger(folder: [(Str, [u8])], scene: fn()) {
  paths = folder.map(((name, _)) => "data/{name}")
  var files: List<(Str, [u8])> = [("roster", roster_file)]
  for index, (_, contents) in folder { files.push((paths[index], contents)) }
  with_program(main.main, files: files, scene)
}

// The last build without inspections was given steps 14 to 22 of story.tests.
const before_inspections = embed "../../test/old-ledgers/before-inspections/"

test "a quarantine from before there were inspections can be ended" {
  with_old_ledger(before_inspections, () => {
    play("""
      ida QUARANTINE         => OK 4 / 200 ann 200 / 202 ann 200 B / 201 ann 200 A / 203 ann 200 C
      eve INSPECT 200 intact => OK 10
      ann RELEASE 200 10     => OK 11
      ida QUARANTINE         => OK 2 / 202 ann 202 B / 203 ann 202 C
      bo BROKEN 202          => ERR already_reported
      """)
  })
}

// On the last build without corrections, Ann registered pouches 1 and 2 with the items a and b,
// handed 2 to Bo and got it back.
const before_corrections = embed "../../test/old-ledgers/before-corrections/"

test "a pouch from before there were corrections can be corrected on the same terms" {
  with_old_ledger(before_corrections, () => {
    play("""
      ann CORRECT 1 c => OK 7
      ann CORRECT 2 d => ERR has_traveled
      """)
  })
}

// The last build before the code was tidied was given story.tests, as far as step 88.
const before_tidying = embed "../../test/old-ledgers/before-tidying/"

// These leave out the steps' times.
fn story_answers() -> List<Text> {
  var answers: List<Text> = [ask("ida", "QUARANTINE"), ask("ida", "MISSING")]
  for seal in story_seals { answers.append([ask("ida", "STATUS {seal}")] + chain(seal)) }
  answers
}

test "a ledger that an earlier build took through the story answers as a new one does" {
  var expected = List<Text>()
  with_server(() => {
    play_story_to(88)
    expected = story_answers()
  })

  with_old_ledger(before_tidying, () => {
    expect last_steps(scenarios.Checkpoint {}.log_lines()) == ["88"]
    expect story_answers() == expected
  })
}
