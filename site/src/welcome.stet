// What a visitor sees.
import ../../share/grooming { Length }
import ./portrait { Portrait }
import ./sign_in { SignInForm }

pub view Welcome() {
  <main class="welcome">
    <div class="stack">
      <div class="lineup">
        for length in [Length.shaved, Length.puppy, Length.fluffy] { <Portrait length={length}/> }
      </div>
      <h1>"Before the Coat Mats"</h1>
      <p class="muted">
        "A shorter cut, or an earlier visit? Read your groomer's reports, see how many weeks your own dog's coat lasts at each length, and choose with a year's cost in view."
      </p>
    </div>
    <SignInForm/>
  </main>
}
