// Running a trial, which goes on by itself and waits only for a kit that has to be fed.
import ./play

// Only the tab that moved last runs a trial, or two would race each other through it.
pub var is_following = false

pub fn take_the_lead() { @is_following = false }

pub fn give_up_the_lead() { @is_following = true }

task serve_wild_beetle {
  run while play.act == :rest and play.allows(:hunt_wild) and not @is_following

  await sleep(300ms)
  play.make(:hunt_wild)
}
