import icons { Icon }

pub view TopBar() {
  <header>
    <span class="stamp"><Icon name={icons.mail}/></span>
    <hgroup>
      <h1>"Pennypost"</h1>
      <p>"Newsletters that arrive in one piece"</p>
    </hgroup>
  </header>
}
