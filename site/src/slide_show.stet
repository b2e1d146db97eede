// Shows a slide at the same pace in play and in a replay.
import ./motion { animate, ease_out }
import ./phase { Phase }
import ./shot { Shot }
import ./slide { Incident, Slide }

pub fn show_slide(slide: Slide, shot: Shot, show: fn(Phase), hear: fn(Incident)) {
  var shown = -1.0
  await animate(0.9 + shot.power(), time => {
    progress = ease_out(time)
    for leg in slide.legs {
      if shown < leg.start <= progress { hear(leg.incident) }
    }

    shown = progress
    show(:sliding(slide, progress))
  })

  // This gives a peg that fell late the time to drop out of sight.
  if slide.legs.any(leg => leg.incident is :fall and leg.start > 0.95) { await sleep(400ms) }
}
