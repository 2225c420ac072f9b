import icons { Icon }
import widgets/dialog { Dialog }

// A dialog with a title and a button to close it.
pub view Sheet(title: Str, children: view(), on.close) {
  <Dialog class="paper" aria-label={title} on.close={on.close()}>
    <div class="stack">
      <header>
        <h2>{title}</h2>
        <button class="ghost icon" aria-label="Close" on.click={on.close()}>
          <Icon name={icons.x}/>
        </button>
      </header>
      children()
    </div>
  </Dialog>
}
