// Copies a link to the screen that's showing.
import browser
import icons { Icon }
import router
import widgets/toasts
import ./words

action copy_link(message: Text) {
  skip if running

  if await Clipboard.write("{message}{window.origin}{router.url}") {
    toasts.show(words.copied, kind: :success)
  } else {
    toasts.show(words.not_copied, kind: :error)
  }
}

// `message` goes before the link.
pub view ShareButton(label: Str, message: Str = "") {
  <button on.click={copy_link(message)}>
    <Icon name={icons.link}/>{label}
  </button>
}
