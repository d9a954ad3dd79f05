import icons { Icon }
import widgets/dialog
import widgets/toasts
import widgets/tooltips
import ./album_pages { AlbumPages }
import ./collection
import ./controls { Controls }
import ./damage { DamageWarnings }
import ./directions_line { DirectionsLine }
import ./guidebook_pages { GuidebookPages }
import ./help { Help }
import ./hike
import ./keys
import ./readout { Readout }
import ./sheets
import ./swapping
import ./trail_map { TrailMap }
import ./viewfinder { Viewfinder }

// A file that's refused never reaches the album.
claim before collection.update(_, _) { swapping.read returned some(_) }

view Page() {
  <main class="hike light" on.keydown={keys.press(event)} on.keyup={keys.release(event)}>
    <header class="masthead">
      <hgroup>
        <h1>"Faces in the Cliffs"</h1><p>"Walk the trail until a rock looks like somebody."</p>
      </hgroup>
      <button class="paper icon" aria-label="Help" data-tip="Help" on.click={sheets.show(:help)}>
        <Icon name={icons.info}/>
      </button>
      <button class="paper" aria-label="Guidebook" on.click={sheets.show(:guidebook)}>
        <Icon name={icons.book_open_text}/>
        <span class="word">"Guidebook"</span>
      </button>
      <button class="paper" on.click={sheets.show(:album)}>
        <Icon name={icons.book_image}/>
        "Album "
        <span class="badge primary">"{collection.kept.cards.size}"</span>
      </button>
    </header>
    <div class="camera">
      <Viewfinder/>
      if hike.followed is some(entry) { <DirectionsLine entry={entry}/> }
      <Controls/>
    </div>
    <Readout/>
    <TrailMap/>
    if sheets.open == :album { <AlbumPages on.close={sheets.close()}/> }
    if sheets.open == :guidebook { <GuidebookPages on.close={sheets.close()}/> }
    if sheets.open == :help { <Help on.close={sheets.close()}/> }
    <DamageWarnings/>
    <dialog.ConfirmDialog/>
    <toasts.ToastList/>
    <tooltips.Tooltips/>
  </main>
}
