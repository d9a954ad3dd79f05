// The album, open: a page of postcards for each district, or one postcard up close.
import browser
import icons { Icon }
import widgets/dialog
import widgets/tabs
import ./close_look { CloseLook }
import ./collection
import ./hike
import ./land/district { DistrictNumber }
import ./land/place_names
import ./offers
import ./paint/scene { Scene }
import ./picture { Picture }
import ./rules/framing { Framing }
import ./swapping { SwapButtons }

pub view AlbumPages(on.close) {
  var chosen: Framing? = none

  // Another tab may replace the chosen postcard, so it's looked up afresh.
  live open_card = collection.kept.cards.first_where(card => card.shot == @chosen)

  <dialog.Dialog class="album paper" aria-label="Your album" on.close={on.close()}>
    <header>
      if @open_card is some(card) {
        <button class="ghost icon" aria-label="All postcards" autofocus on.click={@chosen = none}>
          <Icon name={icons.arrow_left}/>
        </button>
        <h2>{card.name}</h2>
      } else {
        <h2>"Your album"</h2>
      }
      <button class="ghost icon" aria-label="Close" on.click={on.close()}>
        <Icon name={icons.x}/>
      </button>
    </header>
    if @open_card is some(card) {
      <CloseLook
        card={card}
        on.discard={
          @chosen = none
          offers.discard(card)
        }
      />
    }
    // The pages are only hidden, since their pictures take a while to paint.
    <div hidden={@open_card is not none}>
      if collection.kept.cards.is_empty() {
        <p class="empty">
          "No postcards yet. When the camera finds a face, press the red shutter."
        </p>
      } else {
        <Districts on.choose={@chosen = value}/>
      }
      <SwapButtons/>
    </div>
  </dialog.Dialog>
}

// One page shows at a time, since its whole district has to be built to paint it.
view Districts(on.choose: Framing) {
  var wanted = hike.shot.district
  live numbers = collection.kept.districts()

  task keep_choice_in_sight {
    restart on @wanted, @numbers

    await next_draw()
    show_chosen_name()
  }

  number = if @numbers.has(@wanted) { @wanted } else { @numbers.first() else return }

  <tabs.Tabs
    id="districts"
    aria-label="Districts"
    items={@numbers}
    selected={number}
    on.select={@wanted = value}
    on.mount={ResizeObserver(_ => show_chosen_name()).observe(element)}
  >
    view label(tab) { {place_names.district(tab)} }
  </tabs.Tabs>
  <tabs.Panel id="districts">
    <DistrictPage key={number} number={number} on.choose={on.choose(value)}/>
  </tabs.Panel>
}

// Only the row is scrolled, since she may be well down a page when another tab adds a district.
fn show_chosen_name() {
  row = document.query_selector("div#districts") else return
  chosen = row.query_selector("button[aria-selected=true]") else return
  (room, name) = (row.get_bounding_client_rect(), chosen.get_bounding_client_rect())
  if name.left < room.left or name.right > room.right {
    row.scroll_by(left: (name.left + name.right - room.left - room.right) / 2.0)
  }
}

view DistrictPage(number: DistrictNumber, on.choose: Framing) {
  live land = Scene(number)

  <ul class="postcards">
    for card in collection.kept.page(number) key card.shot {
      <li>
        <button
          class="plain postcard"
          aria-label="{card.name}, {card.score}{if card.is_of_far_future() { ", far future" } else { "" }}"
          on.click={on.choose(card.shot)}
        >
          <Picture land={@land} shot={card.shot} label={card.name}/>
          <span class="stamp">"{card.score}"</span>
          if card.is_of_far_future() { <span class="far-future">"Far future"</span> }
          <span class="caption">{card.name}</span>
        </button>
      </li>
    }
  </ul>
}
