// A line of text about what has just happened to the canoe.
import ./rules/trip { Event }

pub var notice = ""

pub action announce(text: Text) {
  restart if running

  @notice = text
  await sleep(3s)
  @notice = ""
}

pub fn announce_event(event: Event) {
  match event {
    :drumbeat(_, _) => {}
    :mishap(:rock(_)) => announce("Crunch. You hit a rock.")
    :mishap(:crocodile) => announce("Too slow. The crocodile bites the hull.")
    :mishap(:hippo) => announce("You barge into the hippo, and she barges back.")
    :swept(side) => announce("A current carries you one stroke {side.name}.")
    :crocodile_missed => announce("Jaws snap behind you. You're past.")
    :hippo_left => announce("Somewhere ahead, a hippo wades off.")
    :crest(true) => announce("Time's up. The crest sweeps a pot away.")
    :crest(false) => announce("Time's up. The crest finds no pot to take.")
  }
}
