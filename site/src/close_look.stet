// One postcard, up close.
import ./paint/scene { Scene }
import ./picture { Picture }
import ./rules/postcard { Postcard }

pub view CloseLook(card: Postcard, on.discard) {
  var has_pencil = true
  live land = Scene(card.shot.district)

  <Picture land={@land} shot={card.shot} label={card.name} has_pencil={@has_pencil} density={2.0}/>
  <footer class="row">
    <label><input type="checkbox" role="switch" checked={edit @has_pencil}/>"Pencil lines"</label>
    <button class="ghost" on.click={on.discard()}>"Throw away"</button>
  </footer>
}
