import ./controls { Controls }
import ./keys
import ./readout { Readout }
import ./viewfinder { Viewfinder }

view Page() {
  <main class="hike light" on.keydown={keys.press(event)} on.keyup={keys.release(event)}>
    <header class="masthead"><h1>"Faces in the Cliffs"</h1></header>
    <Viewfinder/>
    <Controls/>
    <Readout/>
  </main>
}
