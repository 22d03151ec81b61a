// The warning that the browser's copy of the meeting can't be read.
import browser
import ../desk

pub view Unreadable() {
  <div class="alert warning">
    <p role="alert">
      "The meeting that was saved here can’t be read, so this is the sample. The next change will replace it."
    </p>
    <button on.click={download()}>"Save it to a file"</button>
  </div>
}

fn download() {
  // If another tab has replaced it meanwhile, what's stored is no longer the unreadable meeting.
  if not desk.catch_up_for_press(desk.book) { return }
  text = desk.stored_text() else return
  Files.download(File([text], "minutes-unreadable.json"))
}
