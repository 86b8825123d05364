// What a visitor sees, at any address that needs an account.
import router
import ./how_to_play { HowToPlay }
import ./sample_bridge { NearMiss }
import ./sign_in { SignInForm }

pub view Welcome() {
  <main class="flow">
    <hgroup>
      <h1>"Meet in the Middle"</h1>
      <p>"Two friends build one bridge from opposite banks, and neither knows the other's unit."</p>
    </hgroup>
    if router.segments().first() == "join" {
      <p class="alert primary">
        "You've been invited to a game. Sign in or create an account to join it."
      </p>
    }
    <div class="front">
      <div class="card scene"><NearMiss/></div>
      <SignInForm/>
    </div>
    <section><h2>"How to play"</h2><HowToPlay/></section>
  </main>
}
