// The guidebook, open at the present district's entries or at its contents.
import icons { Icon }
import widgets/dialog
import widgets/tabs
import ./collection
import ./contents { Contents }
import ./hike
import ./land/place_names
import ./picture { Picture }
import ./progress_mark { ProgressMark }
import ./rules/guidebook { Entry, entries_in }
import ./rules/matching { Tally, best_for, progress }

table Section | label: Str {
  entries     | "Entries"
  contents    | "Contents"
}

pub view GuidebookPages(on.close) {
  var section = Section.entries

  <dialog.Dialog class="guidebook paper" aria-label="Guidebook" on.close={on.close()}>
    <header>
      <h2>"Guidebook"</h2>
      <button class="ghost icon" aria-label="Close" on.click={on.close()}>
        <Icon name={icons.x}/>
      </button>
    </header>
    <tabs.Tabs
      id="sections"
      aria-label="Sections"
      items={Section.all}
      selected={@section}
      on.select={@section = value}
    >
      view label(tab) { {tab.label} }
    </tabs.Tabs>
    <tabs.Panel id="sections">
      match @section {
        :entries => <Entries on.close={on.close()}/>
        :contents => <Contents
          on.choose={
            hike.enter(value)
            @section = :entries
            Window.focus("chapter")
          }
        />
      }
    </tabs.Panel>
  </dialog.Dialog>
}

view Entries(on.close) {
  live entries = entries_in(hike.district_number)

  <p id="chapter" class="tally" tabindex="-1">
    "{place_names.district(hike.district_number)}: {Tally(@entries, collection.kept).summary()}"
  </p>
  <ol class="entries">
    for entry in @entries key (entry.district, entry.crag) {
      <EntryRow entry={entry} on.close={on.close()}/>
    }
  </ol>
}

view EntryRow(entry: Entry, on.close) {
  live shot = entry.shot(hike.land.district)
  live name = entry.face_name(hike.land.district)
  live state = progress(entry, collection.kept)

  crag = hike.land.district.crags[entry.crag].name
  verb = if hike.followed == entry { "Stop following" } else { "Follow" }

  <li class="entry">
    <Picture
      land={hike.land}
      shot={@shot}
      label="The author's view of {crag}"
      has_pencil={@state != :open}
    />
    <div class="words">
      <h3>{@name}</h3>
      <p class="par"><ProgressMark state={@state}/>"{@state.label} · " <b>"Par {entry.par}"</b></p>
      <p class="best">
        if best_for(entry, collection.kept) is some(best) {
          "Your best: {best.score} "
          if best.is_of_far_future() { <span class="far-future">"Far future"</span> }
        } else {
          "No postcard yet"
        }
      </p>
    </div>
    <div class="row">
      <button
        class="small"
        aria-label="{verb} {crag}"
        on.click={
          if hike.followed == entry { return hike.stop_following() }
          hike.follow(entry)
          on.close()
        }
      >
        <Icon name={icons.signpost}/>{verb}
      </button>
      <button
        class="small"
        aria-label="Show me {crag}"
        on.click={
          hike.jump(@shot)
          on.close()
        }
      >
        <Icon name={icons.eye}/>"Show me"
      </button>
    </div>
  </li>
}
