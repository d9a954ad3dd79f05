// The guidebook's contents, which say how far she has got in each district.
import ./collection
import ./hike
import ./land/district { DistrictNumber, district_count }
import ./land/place_names
import ./rules/guidebook { entries_in }
import ./rules/matching { Tally }

const by_name = List<DistrictNumber>
  .filled_by(district_count, i => i + 1)
  .sorted_by(number => place_names.district(number))

pub view Contents(on.choose: DistrictNumber) {
  live begun = collection.kept.districts()

  <ul class="contents">
    for number in by_name {
      <li>
        <button
          class="plain"
          aria-current={if number == hike.district_number { "location" } else { none }}
          on.click={on.choose(number)}
        >
          <span class="name">{place_names.district(number)}</span>
          if @begun.has(number) {
            tally = Tally(entries_in(number), collection.kept)
            if tally.is_complete() { <span class="stamp">"Complete"</span> }
            <span class="count">{tally.summary()}</span>
          } else {
            <span class="count muted">"Not begun"</span>
          }
        </button>
      </li>
    }
  </ul>
}
