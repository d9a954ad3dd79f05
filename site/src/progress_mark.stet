// The sign for how she stands with a crag, whose state is none if the guidebook doesn't list it.
import icons { Icon }
import ./rules/matching { Progress }

pub fn label_of(state: Progress?) -> Text { state?.label else "Unlisted" }

pub view ProgressMark(state: Progress?) {
  <span
    class="mark"
    class.open={state == :open}
    class.matched={state == :matched}
    class.bettered={state == :bettered}
  >
    <Icon
      name={match state {
        none => icons.mountain
        some(:open) => icons.binoculars
        some(:matched) => icons.check
        some(:bettered) => icons.star
      }}
    />
  </span>
}
