import ../rules/marks { best_likeness }
import ../rules/profiles { drawn, handsome }

test "each label points at the feature that it names" {
  face = best_likeness(drawn(handsome))?.face else panic("no face")
  expect Feature.all.map(it => "{it.name} {landmark(face, it)}")
    == ["brow 30", "nose 75", "lips 94", "chin 130"]
}
