// What people see before they're let in.
import calls { CallError }
import icons { Icon }
import ../../src/account
import ./sign_in { SignInForm }

pub view Welcome() {
  <main class="welcome">
    <div class="stack">
      <p class="eyebrow"><Icon name={icons.glasses}/>"Do We Read It Alike"</p>
      <h1>"Everyone signed off the rule. Did they all read the same one?"</h1>
      <blockquote class="wording">
        "A claim must be reported "
        <mark>"within 30 days"</mark>
        " of "
        <mark>"the loss"</mark>
        "."
      </blockquote>
      <ol>
        <li>"An analyst posts a rule, with a few invented cases."</li>
        <li>"Developers and testers say what it requires, each on their own."</li>
        <li>"The round closes, and everyone sees where the readings part."</li>
      </ol>
    </div>
    <SignInForm/>
  </main>
}

// Says why a screen can't be shown. For someone who has just joined, that's because they have no
// role yet, and the screen appears once they're given one.
pub view Refused(error: CallError) {
  live me = Server.account.me()

  <div class="empty">
    if error.kind is :forbidden and @me is some(me) and me.role is :waiting {
      <Icon name={icons.hourglass}/>
      <h1>"You're nearly in, {me.name}"</h1>
      <p>"Ask an admin to make you an analyst, a developer or a tester."</p>
    } else {
      <h1>{error.message}</h1>
      <a class="button" href="/">"Go to the rules"</a>
    }
  </div>
}
