// Drumbeats as they're written down. A high beat sits above the line, and a low one below it. The
// rest between two phrases is a gap.
import ../rules/gossip { beats_until_next }
import ../rules/phrases { Beat }

pub view Beats(beats: [Beat]) {
  <span class="beats" role="img" aria-label={beats.map(beat => beat.name).join(" ")}>
    for i, beat in beats key i {
      if i > 0 and beats_until_next(beats[..i]) > 1 { <span class="rest"></span> }
      <i class={beat.name}></i>
    }
  </span>
}

// These are beats from too far off to tell high from low.
pub view FaintBeats(count: Int) {
  <span class="beats" role="img" aria-label={count.with_noun("faint beat", "faint beats")}>
    for _ in 0..count { <i class="faint"></i> }
  </span>
}
