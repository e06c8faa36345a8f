import browser
import icons { Icon }
import widgets/toasts
import ../music
import ../session
import ./cabinet { Cabinet }
import ./guide { Guide }

pub view Masthead() {
  var shows_guide = false

  <header id="masthead">
    <h1>"The Parade " <em>"on the"</em> " Seal"</h1>
    <nav><Cabinet/></nav>
    <div class="extras">
      <Extra
        label={if music.is_on { "Turn the sound off" } else { "Turn the sound on" }}
        on.click={music.toggle()}
      >
        <Icon name={if music.is_on { icons.volume_2 } else { icons.volume_x }}/>
      </Extra>
      <Extra label="Copy a link to this seal" on.click={share()}><Icon name={icons.link}/></Extra>
      <Extra label="How to play" on.click={@shows_guide = true}>
        <Icon name={icons.circle_help}/>
      </Extra>
    </div>
  </header>
  if @shows_guide { <Guide on.close={@shows_guide = false}/> }
}

view Extra(label: Str, children: view(), on.click) {
  <button class="ghost icon" aria-label={label} data-tip={label} on.click={on.click()}>
    children()
  </button>
}

action share() {
  skip if running

  link = "{window.location.origin}{window.location.pathname}?seal={session.label.code()}"
  if await Clipboard.write(link) {
    toasts.show("Link copied. It opens this same carving, without your strips.")
  } else {
    toasts.show("This browser wouldn't copy the link. It's {link}", duration: 20s)
  }
}
