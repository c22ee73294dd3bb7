# What the scripts about photos share: a giver's tab, in which shrinking and uploads can be held up.
import contextlib, signal, sys
from support import serving, skip_without_chromium, tab_of, wait_for

# `drop` gives the form a file, and `choose` draws one first. A file named "slow" isn't shrunk until
# `release`, and while `holds` is set, no upload is sent until then.
CONTROLS = """{
  const decode = createImageBitmap, { open, send } = XMLHttpRequest.prototype
  const gate = new Promise(pass => window.release = pass)
  Object.assign(window, { uploads: 0, stalled: 0, holds: false })
  window.createImageBitmap = file => file.name == 'slow' ? (stalled++, gate.then(() => decode(file))) : decode(file)
  XMLHttpRequest.prototype.open = function (method, url, ...rest) {
    this.isUpload = String(url).includes('photos/set')
    open.call(this, method, url, ...rest)
  }
  XMLHttpRequest.prototype.send = function (body) {
    uploads += this.isUpload
    this.isUpload && holds ? gate.then(() => send.call(this, body)) : send.call(this, body)
  }
  window.drop = (name, contents) => {
    const dataTransfer = new DataTransfer()
    dataTransfer.items.add(new File([contents], name))
    document.querySelector('.photo-field')
      .dispatchEvent(new DragEvent('drop', { dataTransfer, bubbles: true, cancelable: true }))
  }
  window.choose = async (name, width, height = 10) => {
    const canvas = new OffscreenCanvas(width, height)
    canvas.getContext('2d')
    drop(name, name == 'unreadable' ? 'Not a picture' : await canvas.convertToBlob({ type: 'image/jpeg' }))
  }
  window.sizeOf = async id => {
    const reply = await fetch(`/photos/${id}`, { cache: 'no-store' })
    const photo = reply.ok ? await decode(await reply.blob()) : { width: null }
    return [photo.width, photo.height]
  }
}"""
REMOVE = ".photo-field .ghost"


# Starts the server, and opens the Give screen as the admin.
@contextlib.contextmanager
def givers_tab(time_limit):
    skip_without_chromium()
    signal.signal(signal.SIGALRM, lambda *_: sys.exit("This took too long."))
    signal.alarm(time_limit)
    with serving(), tab_of("admin", "/give") as tab:
        yield tab


# They last until the page is loaded again, and adding them again undoes a `release`.
def add_controls(tab):
    tab.run(CONTROLS)


def fill_in_give_form(tab):
    tab.type(".post-form input", "Lamp")
    tab.type("[autocomplete=street-address]", "12 Elm Street")


# A form that's busy turns a press away, so this presses again until the post is showing.
def submit_until_taken(tab):
    wait_for("the post", lambda: tab.has(".post") or tab.submit())
