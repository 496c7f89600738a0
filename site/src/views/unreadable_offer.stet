// Offers the text of a saved plan that can't be read, one plan at a time.
import ../state/saved
import ../state/unreadable

pub view UnreadableOffer() {
  text = unreadable.texts.first() else return
  others = unreadable.texts.size - 1

  // With the key, each plan has new buttons, so a double press can't take the next one too.
  <div class="offer panel" key={text}>
    <p role="alert">
      <span>
        if saved.was_found {
          "A plan that this browser had saved can't be read. It's kept until you download or discard it."
        } else {
          "The plan that this browser had saved can't be read, so this is an example."
        }
      </span>
      if others > 0 {
        " There {if others == 1 { "is" } else { "are" }} {others} more like it."
      }
    </p>
    <button class="small" on.click={unreadable.download(text)}>"Download it"</button>
    <button class="small danger" on.click={unreadable.discard(text)}>"Discard it"</button>
  </div>
}
