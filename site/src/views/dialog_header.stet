// The top of a dialog that can be closed without an answer.
import icons { Icon }

pub view DialogHeader(title: Str, on.close) {
  <header class="row">
    <h2>{title}</h2>
    <button class="ghost icon end" aria-label="Close" on.click={on.close()}>
      <Icon name={icons.x}/>
    </button>
  </header>
}
