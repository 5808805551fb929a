// The top of a dialog: its title, any words about it, and the Close button.
import icons { Icon }

pub view DialogHeading(title: Str, about: Str? = none, on.close) {
  <header class.is-brief={about is none}>
    <hgroup>
      <h2>{title}</h2>
      if about is some(words) { <p>{words}</p> }
    </hgroup>
    <button class="ghost icon" aria-label="Close" on.click={on.close()}>
      <Icon name={icons.x}/>
    </button>
  </header>
}
