// What a visitor sees.
import icons { Icon }
import ./sign_in { SignInForm }

pub view Welcome() {
  <main class="welcome stage">
    <div class="pitch">
      <Icon name={icons.mic_vocal} class="mark"/>
      <h1>"Who Can Afford to Enter"</h1>
      <p>
        "When one broadcaster withdraws, everyone's fee goes up. See who would follow, before it happens."
      </p>
    </div>
    <SignInForm/>
  </main>
}
