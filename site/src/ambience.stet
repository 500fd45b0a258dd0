// What goes on around a trip without changing it: the paddle's rhythm, the water and the birds.
import ./boat
import ./helm
import ./sound/cues { Cue }
import ./sound/speaker { Speaker }
import ./voyage

task paddle_hard {
  run while voyage.is_afloat and helm.pace != :drift

  loop {
    boat.dip_paddle(if boat.last_stroke?.side == :left { :right } else { :left })
    await sleep(if helm.pace == :hurry { 600ms } else { 1400ms })
  }
}

task murmur {
  restart on voyage.is_afloat, helm.pace

  Speaker.set_river_loudness(
    if voyage.is_afloat { 0.08 + F64(helm.pace.speed) / 1000.0 } else { 0.0 }
  )
}

task birdsong {
  run while voyage.is_afloat

  loop {
    await sleep(6s + 1s * Random.below(10))
    pan = F64(Random.below(19) - 9) / 10.0
    tuning = if voyage.course.is_at_night() { 0.4 } else { 0.8 + F64(Random.below(5)) / 10.0 }
    Speaker.play(Cue { sound: :bird, loudness: 0.03, pan, remoteness: 0.35, tuning }, 0.0)
  }
}
