// The top of a dialog, with its heading and its Close button.
import icons { Icon }

pub view DialogHeader(title: Str, note: Text? = none, on.close) {
  <header>
    <h2>{title}</h2>
    if note is some(text) { <p>{text}</p> }
    <button class="icon ghost" aria-label="Close" on.click={on.close()}>
      <Icon name={icons.x}/>
    </button>
  </header>
}
