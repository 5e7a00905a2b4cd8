// The part of a pair's card that fills in as its tie is discovered.
import ./discovery { Motion }
import ./grid { Pose }
import ./play

pub view Notes(pair: Int) {
  (steps, turns) = discovery.summary(play.current.kit().pairs[pair].tie)

  <div class="notes">
    for motion in Motion.all { <Note pair={pair} motion={motion}/> }
  </div>
  if Motion.all.all(motion => play.current.knows(pair, motion)) {
    <p class="summary known">
      <span>"{steps}, "</span><span>"{turns}."</span>
    </p>
  } else {
    <p class="summary"><span>"Move it and turn it "</span><span>"to find its tie."</span></p>
  }
}

view Note(pair: Int, motion: Motion) {
  parts = play.current.kit()
  pose = play.current.pose_of(pair) else Pose { pin: grid.origin }
  answers = discovery.answers(parts.pairs[pair].tie, motion, pose, parts.size)
  is_known = play.current.knows(pair, motion)
  words = if is_known { answers.map(answer => answer.words).join(" and ") } else { "not tried yet" }

  <span class="note" class.known={is_known} role="img" aria-label="{motion.words}: {words}">
    <span class="motion">{motion.sign}</span>
    <span class="answer">
      if is_known { {answers.map(answer => answer.sign).join("")} } else { "?" }
    </span>
  </span>
}
