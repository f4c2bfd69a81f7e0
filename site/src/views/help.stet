// How the console works, and a first nudge for someone who has just arrived.
import widgets/dialog { Dialog }
import widgets/shortcuts
import ../console
import ../keys { commands }
import ../rules/cascade { breaking_percent }
import ../rules/network { fuse_steps }
import ../world/shift { step_minutes }

pub view Help() {
  <Dialog class="help" aria-label="How it works" on.close={console.close()}>
    <h2 tabindex="-1" autofocus>"How it works"</h2>
    <div class="halves">
      <Explanation/>
      <shortcuts.Sheet class="keys" commands={commands}/>
    </div>
    <footer><button class="primary" on.click={console.close()}>"Close"</button></footer>
  </Dialog>
}

view Explanation() {
  <div>
    <p>
      <b>"You can't place visitors"</b>
      "Each patch of land is an internet provider, and it sends all of its traffic to the nearest "
      "site that advertises a route. It lights up in its evening, when demand is highest."
    </p>
    <p>
      <b>"You can only change routes"</b>
      "Make a site look further away, and the providers at its edge jump to a neighbor. Withdraw it, "
      "and they all do. One that can reach no site is unserved."
    </p>
    <p>
      <b>"Sites topple"</b>
      "A site drops whatever is over its capacity, which is the white mark on its bar. After "
      "{fuse_steps * step_minutes} minutes above {breaking_percent}%, the red mark, it goes down, "
      "and throws its providers onto the next. Choose a route for it to restart it."
    </p>
    <p>
      <b>"Look before you leap"</b>
      "Every change is previewed first. Turn on Hold demand, and the network settles just as the "
      "preview said. Suggestions are safe at this moment's demand, but the evening keeps moving."
    </p>
    <p>
      <b>"Plans serve everyone"</b>
      "A plan changes any number of routes at once, to the shortest that serve every provider with "
      "every site within capacity, and says how long that holds. It leaves alone any route that's set "
      "by hand. To drain a site, withdraw it and choose Complete with a plan, which keeps your changes "
      "and adds the rest. Apply refuses a plan that a drill has made lose traffic."
    </p>
    <p>
      <b>"Book a change for later"</b>
      "Apply later books a preview for a whole or half hour. There's one booking at a time, and you "
      "can cancel it. At its time the console presses Apply for you, and stops the clock if a "
      "site is then over capacity, or has just toppled and is still down. A suggestion or a plan is "
      "checked again then, and is refused whole if it no longer passes, or if it would change a route "
      "that you've since set by hand. A refusal stops the clock too, and the page says why."
    </p>
    <p>
      <b>"The autopilot leaves your routes alone"</b>
      "A route from a draft of your own is set by hand until it topples, or you put it back to normal "
      "or apply a suggestion that changes it. The autopilot follows one suggestion a step that changes "
      "no such route, leaves an alarm to you if it has none, and waits while demand is held. "
      "With Follow plans too, it applies the plan when it has no suggestion that loses nothing."
    </p>
  </div>
}

pub view Welcome() {
  shift = console.shift
  is_untouched =
    shift.minute == shift.scenario.start() and console.now.sites.all(it => it.route == :normal)

  if shift.scenario == :first_night and is_untouched and console.draft.is_empty() {
    <p class="welcome">
      "Each patch is a provider, and sends all its traffic to the nearest site. "
      <button class="link" on.click={try_withdrawing()}>"What if you withdraw Brandmoor?"</button>
    </p>
  }
}

fn try_withdrawing() {
  console.select(:brandmoor)
  console.choose(:brandmoor, :withdrawn)
  Window.focus("preview")
}
