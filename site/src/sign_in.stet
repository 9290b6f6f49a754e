// Signing in, which loads the page afresh, at the same address.
import ../../src/account
import ./layout { Field }

pub view Welcome() {
  <main class="welcome">
    <div class="stack">
      <ul class="wall" aria-hidden="true">
        <Doodle number={1} ear_tilt={-14} eye_height={9}/>
        <Doodle number={2} ear_tilt={4} eye_height={11}/>
        <Doodle number={3} ear_tilt={22} eye_height={7}/>
      </ul>
      <h1>"Spot the Lead"</h1>
      <p class="pose">
        "One pose, a wall of unsigned sketches, and only one is the lead designer's. Can you spot it? Can you pass for it?"
      </p>
    </div>
    <SignInForm/>
  </main>
}

view Doodle(number: Int, ear_tilt: Int, eye_height: Int) {
  <li class="sketch">
    <span class="sketch-number">{number}</span>
    <svg
      class="sheet"
      viewBox="0 0 120 120"
      fill="white"
      stroke="#26211b"
      stroke-width="2.5"
      stroke-linecap="round"
    >
      <ellipse cx="47" cy="34" rx="8" ry="22" transform="rotate(-8 50 55)"/>
      <ellipse cx="73" cy="34" rx="8" ry="22" transform="rotate({ear_tilt} 70 55)"/>
      <ellipse cx="60" cy="77" rx="33" ry="29"/>
      <ellipse cx="50" cy="70" rx="7" ry={eye_height}/>
      <ellipse cx="70" cy="70" rx="7" ry={eye_height}/>
      <path d="M52 71v2M68 71v2M58 85h4" stroke-width="5"/>
      <path d="M47 91q13 {eye_height} 26 0" fill="none"/>
    </svg>
  </li>
}

view SignInForm() {
  <div class="card stack sign-in">
    <h2>"Welcome"</h2>
    <form on.submit={await Server.account.sign_in(form)}>
      <Field label="Email" name="email" type="email" required autocomplete="username"/>
      <Field
        label="Password"
        name="password"
        type="password"
        required
        autocomplete="current-password"
      />
      <button class="primary">"Sign in"</button>
      // This loads a new page, so that SignInAgain doesn't stay over it.
      <a href="/forgot-password" rel="external">"Forgot your password?"</a>
    </form>
    <p class="muted">"New here? Ask the contest's coordinator to invite you."</p>
  </div>
}

// For a session that ends while a screen is open. The same member signs in with no reload.
pub view SignInAgain() {
  // Escape does nothing, since there's no screen to go back to.
  <dialog aria-label="Sign in again" class="sign-in-again" on.cancel={}>
    <SignInForm/>

    // This follows the form so that it doesn't get the focus, where a typed space would press it.
    <div class="row">
      <p>"Your session has ended."</p>
      <button class="end" on.click={Nav.reload()}>"Start over"</button>
    </div>
  </dialog>
}
