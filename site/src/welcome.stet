// What a visitor sees in place of any screen that needs an account.
import icons { Icon }
import ./sign_in { SignInForm }

pub view Welcome() {
  <main class="welcome">
    <div class="stack">
      <p class="welcome-title">"What We Still Need"</p>
      <p class="muted">"Everything your tax preparer needs from you, in one checklist."</p>
      <ul>
        <li><Icon name={icons.list_tree}/>"See only the questions that apply to you."</li>
        <li><Icon name={icons.clock}/>"Answer at your own pace, and add your documents."</li>
        <li><Icon name={icons.list_checks}/>"Know what's been checked, and what's left."</li>
      </ul>
    </div>
    <SignInForm/>
  </main>
}
