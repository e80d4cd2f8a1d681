// One ledger's story, as the owner's tickets told it. Each chapter goes on from the one before.
import server/scenarios { send_sigterm }
import ./helpers { ask, chain, last_steps, logged_by_start, play, restart, with_server }

with scenarios

const story = """
  # A report on an inner pouch is a false alarm.
  ann REGISTER 101 memo-7      => OK 1
  ann REGISTER 100 map-2       => OK 2
  ann NEST 101 100             => OK 3
  ann OFFER 100 bo             => OK 4
  bo ACK 100 4                 => OK 5
  bo OFFER 100 cy              => OK 6
  cy BROKEN 101                => OK 7
  ida INSPECT 101 intact       => OK 8
  bo STATUS 101 => OK quarantined holder=bo broken=101 inside=100 inspection=8 finding=intact
  cy ACK 100 6                 => ERR encloses_quarantined
  bo RELEASE 101 8             => OK 9
  ida QUARANTINE               => OK 0
  cy ACK 100 6                 => OK 10
  cy BROKEN 101                => OK 11

  # A later report voids a finding.
  cy INSPECT 101 intact        => ERR forbidden
  ida INSPECT 100 intact       => ERR not_quarantined
  ida INSPECT 101 broken map-2 => ERR unknown_item
  ida INSPECT 101 intact map-2 => ERR bad_arguments
  ida INSPECT 101 intact       => OK 12
  bo RELEASE 101 12            => ERR not_holder
  cy RELEASE 101 8             => ERR no_such_inspection
  ann BROKEN 101               => OK 13
  cy RELEASE 101 12            => ERR no_such_inspection
  ann BROKEN 101               => ERR already_reported
  cy STATUS 101                => OK quarantined holder=cy broken=101 inside=100

  # A release leaves in quarantine what has a report of its own.
  ann REGISTER 203 c           => OK 14
  ann REGISTER 202 b           => OK 15
  ann REGISTER 201 a           => OK 16
  ann REGISTER 200             => OK 17
  ann NEST 203 202             => OK 18
  ann NEST 202 200             => OK 19
  ann NEST 201 200             => OK 20
  bo BROKEN 200                => OK 21
  bo BROKEN 202                => OK 22
  ann INSPECT 200 intact       => ERR same_party
  eve INSPECT 202 intact       => ERR outer_quarantined
  eve INSPECT 200 intact       => OK 23
  ann RELEASE 200 23           => OK 24
  ida QUARANTINE               => OK 3 / 101 cy 101 MEMO-7 / 202 ann 202 B / 203 ann 202 C
  ann STATUS 201               => OK sealed holder=ann inside=200
  ann OFFER 200 bo             => ERR encloses_quarantined

  # A seal really is broken, and two items are gone.
  ann REGISTER 301 key-1       => OK 25
  ann REGISTER 300 x y z       => OK 26
  ann NEST 301 300             => OK 27
  ann OFFER 300 bo             => OK 28
  bo ACK 300 28                => OK 29
  bo OFFER 300 cy              => OK 30
  cy BROKEN 300                => OK 31
  ida INSPECT 300 broken z x   => OK 32
  eve INSPECT 300 intact       => ERR found_broken
  bo RELEASE 300 32            => ERR wrong_finding
  bo RESEAL 300 32 310         => ERR on_offer
  bo CANCEL 300 30             => OK 33
  bo RESEAL 300 32 100         => ERR seal_used
  bo RESEAL 300 32 310         => OK 34
  bo STATUS 300                => OK closed holder=bo resealed=310
  bo STATUS 310                => OK sealed holder=bo
  bo STATUS 301                => OK quarantined holder=bo broken=300

  # What's left of that pouch travels on.
  ida MISSING                  => OK 2 / Z 300 bo 32 / X 300 bo 32
  bo MISSING                   => ERR forbidden
  ann REGISTER 400 x           => ERR item_missing
  ann REGISTER 400 y           => ERR item_in_use
  ann REGISTER 310             => ERR seal_used
  bo OFFER 301 cy              => ERR quarantined
  eve INSPECT 301 intact       => OK 35
  bo RELEASE 301 35            => OK 36
  bo NEST 301 310              => OK 37
  bo OFFER 310 cy              => OK 38

  # A broken pouch is inside a sound one.
  ida INSPECT 101 broken       => OK 39
  cy RESEAL 101 39 111         => ERR nested
  cy BROKEN 100                => OK 40
  ida INSPECT 100 broken       => OK 41
  cy RESEAL 100 41 110         => OK 42
  cy RESEAL 101 39 111         => ERR no_such_inspection
  ida INSPECT 101 intact       => ERR found_broken
  ida INSPECT 101 broken       => OK 43
  cy RESEAL 101 43 111         => OK 44
  ida QUARANTINE               => OK 2 / 202 ann 202 B / 203 ann 202 C

  # A typo is put right.
  ann REGISTER 500 note-1 ntoe-2 note-3 => OK 45
  ann CORRECT 500 note-1 note-2 note-3  => OK 46
  ann STATUS 500                        => OK sealed holder=ann
  eve REGISTER 501 note-2               => ERR item_in_use
  eve REGISTER 501 ntoe-2               => OK 47

  # Some corrections are refused.
  ida CORRECT 500 note-1        => ERR forbidden
  eve CORRECT 500 note-1        => ERR not_holder
  ann CORRECT 599 note-1        => ERR unknown_pouch
  ann CORRECT 500 note-1 NOTE-1 => ERR bad_arguments
  ann CORRECT 500 note-1 ntoe-2 => ERR item_in_use
  eve REGISTER 502 note-3       => ERR item_in_use
  eve CLOSE 501                 => OK 48
  eve CORRECT 501               => ERR closed

  # An item was listed under the wrong pouch.
  ann REGISTER 510              => OK 49
  ann NEST 500 510              => OK 50
  ann CORRECT 510 note-3        => ERR item_in_use
  ann CORRECT 500 note-2 note-1 => OK 51
  ann CORRECT 510 note-3        => OK 52

  # A handover ends the chance to correct.
  ann OFFER 510 bo              => OK 53
  ann CORRECT 500 note-2        => ERR on_offer
  ann CANCEL 510 53             => OK 54
  ann CORRECT 510 note-3 note-4 => OK 55
  ann OFFER 510 bo              => OK 56
  bo ACK 510 56                 => OK 57
  ann CORRECT 510 note-3        => ERR not_holder
  bo CORRECT 510 note-3         => ERR has_traveled
  bo OFFER 510 ann              => OK 58
  ann ACK 510 58                => OK 59
  ann CORRECT 500 note-2        => ERR has_traveled

  # A pouch that joins one that has traveled can still be corrected.
  ann CORRECT 500 note-2        => ERR has_traveled
  cy REGISTER 520 note-4        => ERR item_in_use
  cy REGISTER 520 tag-1         => OK 60
  cy CORRECT 520                => OK 61
  ann REGISTER 521 tag-1        => OK 62
  ann NEST 521 510              => OK 63
  ann CORRECT 521 tag-2         => OK 64
  ann CORRECT 521 tag-2         => OK 65

  # The quarantine shows the corrected lists.
  bo BROKEN 510                 => OK 66
  ida QUARANTINE                => OK 5
    / 202 ann 202 B
    / 203 ann 202 C
    / 510 ann 510 NOTE-3 NOTE-4
    / 500 ann 510 NOTE-2 NOTE-1
    / 521 ann 510 TAG-2
  ida INSPECT 510 broken note-4 => OK 67

  # The order of refusals covers both of a nesting's pouches.
  ann REGISTER 600       => OK 68
  eve REGISTER 601       => OK 69
  ann REGISTER 602 tag-8 => OK 70
  ann OFFER 600 bo       => OK 71
  ann NEST 600 601       => ERR not_holder
  ann NEST 601 600       => ERR not_holder
  ann NEST 500 601       => ERR not_holder
  ann NEST 601 501       => ERR closed
  ann NEST 600 602       => ERR on_offer
  ann NEST 510 600       => ERR on_offer
  ann NEST 500 600       => ERR nested
  ann NEST 600 500       => ERR on_offer
  ann NEST 510 602       => ERR quarantined

  # A pouch can't be corrected in quarantine, but can after a reseal, unless it has traveled.
  bo BROKEN 602          => OK 72
  ann CORRECT 602 tag-8  => ERR quarantined
  ida INSPECT 602 broken => OK 73
  ann RESEAL 602 73 603  => OK 74
  ann CORRECT 603 tag-9  => OK 75
  ann RESEAL 510 67 511  => OK 76
  ann CORRECT 511 note-3 => ERR has_traveled

  # One receiver declines an offer, and another takes up an old one.
  cy CANCEL 600 71    => ERR not_involved
  cy ACK 600 71       => ERR not_receiver
  bo CANCEL 0600 0071 => OK 77
  bo ACK 600 71       => ERR no_such_offer
  ann OFFER 600 ida   => ERR unknown_receiver
  cy ACK 310 38       => OK 78
  cy STATUS 301       => OK sealed holder=cy inside=310

  # A pouch that a reseal let out is reported itself, released, and reported again.
  bo BROKEN 500          => OK 79
  bo STATUS 500          => OK quarantined holder=ann broken=510
  ida INSPECT 500 intact => OK 80
  ann RELEASE 500 80     => OK 81
  bo BROKEN 500          => OK 82
  ida QUARANTINE         => OK 4
    / 202 ann 202 B
    / 203 ann 202 C
    / 521 ann 510 TAG-2
    / 500 ann 500 NOTE-2 NOTE-1

  # A sound pouch is corrected and closed out around one that's in quarantine.
  ann CORRECT 200 tag-8    => OK 83
  eve CORRECT 601 tag-8    => ERR item_in_use
  ann CLOSE 200            => OK 84
  ann STATUS 202           => OK quarantined holder=ann broken=202
  ann STATUS 201           => OK sealed holder=ann
  eve CORRECT 601 tag-8    => OK 85
  eve CORRECT 601 b note-4 => ERR item_missing

  # Only the finding that's acted on counts.
  ida INSPECT 202 broken b => OK 86
  eve INSPECT 202 broken   => OK 87
  ann RESEAL 202 86 212    => ERR no_such_inspection
  ann RESEAL 202 87 212    => OK 88
  ann STATUS 203           => OK quarantined holder=ann broken=202
  eve REGISTER 604 b       => ERR item_in_use
  ida MISSING              => OK 3 / Z 300 bo 32 / X 300 bo 32 / NOTE-4 510 ann 67
  """

fn chapters() -> List<Str> { story.split_text("\n\n").list() }

// Every seal that the story has registered by step 88.
pub const story_seals: [Int] = [
  100, 101, 110, 111, 200, 201, 202, 203, 212, 300, 301, 310, 500, 501, 510, 511, 520, 521, 600,
  601, 602, 603,
]

// Plays the story from its start, until it has taken this step.
pub fn play_story_to(step: Int) {
  last_reply = "=> OK {step}\n"
  (before, after) = "{story}\n".cut_text(last_reply)
  expect after is not none
  play(before + last_reply)
}

test "the story goes the same way, whichever chapter the server is restarted before" {
  with_server(() => {
    restart_before = each(0..chapters().size)
    for number, chapter in chapters() {
      if number == restart_before { restart(each(false, true)) }
      play(chapter)
    }
  })
}

test "a resealed pouch's chain starts as the old one's" {
  with_server(() => {
    play_story_to(34)
    lines = chain(300)
    expect lines.map(line => line[..2].to_int()) == List.filled_by(9, i => some(26 + i))
    expect lines[6] == "32 ida INSPECT 300 broken Z X" and lines[8] == "34 bo RESEAL 300 32 310"
    expect ask("ida", "CHAIN 310") == ask("ida", "CHAIN 300")
  })
}

test "a chain has both the list that was registered and its correction" {
  with_server(() => {
    play_story_to(47)
    expect chain(500)
      == ["45 ann REGISTER 500 NOTE-1 NTOE-2 NOTE-3", "46 ann CORRECT 500 NOTE-1 NOTE-2 NOTE-3"]
  })
}

fn step_numbers(seal: Int) -> Text { chain(seal).map(line => line.cut(' ').0).join(" ") }

test "a correction is in the chains of the pouches inside, and not of those around" {
  with_server(() => {
    play_story_to(52)
    expect step_numbers(500) == "45 46 50 51 52" and step_numbers(510) == "49 50 52"
  })
}

test "a start gives the last step, after a kill and after a clean stop" {
  with_server(() => {
    play_story_to(76)
    scenarios.kill()
    expect last_steps(logged_by_start()) == ["76"]
    send_sigterm()
    expect last_steps(logged_by_start()) == ["76"]
  })
}

test "a clean stop changes no answer" {
  with_server(() => {
    play_story_to(88)
    questions: List<Text> =
      ["QUARANTINE", "MISSING"] + story_seals.flat_map(seal => ["STATUS {seal}", "CHAIN {seal}"])
    answers = questions.map(question => ask("ida", question))
    expect answers.all(answer => answer.starts_with("OK "))

    send_sigterm()
    expect last_steps(logged_by_start()) == ["88"]
    expect questions.map(question => ask("ida", question)) == answers
  })
}
