// Saving the album as a file, for another browser or a friend.
import icons { Icon }
import ./collection
import ./rules/album_file

pub view SwapButtons() {
  <div class="row">
    <button disabled={collection.kept.cards.is_empty()} on.click={save_album()}>
      <Icon name={icons.download}/>"Save album"
    </button>
  </div>
}

fn save_album() {
  text = album_file.text_of(collection.kept)
  Files.download(Files.from_bytes("Faces in the Cliffs album.txt", "text/plain", text))
}
