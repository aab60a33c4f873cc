import ./geometry { spot }
import ./sample { gecko }
import ./skeleton { Bone, usual_limits }

// A chain of bones, so that none of them lies opposite another.
fn named(names: [Text]) -> Skeleton {
  var skeleton = Skeleton.new()
  for index, name in names {
    start = skeleton.joints().last() else :root
    skeleton.add(Bone { name, start, tip: spot(index + 1, 0), limits: usual_limits })
  }

  skeleton
}

test "each bone of the gecko's legs has a twin" {
  twins = find_twins(gecko().skeleton)
  expect pair_count(twins) == 8 and twins[..8].all(twin => twin is none)
  for left in 8..16 { expect twins[left] == left + 8 and twins[left + 8] == left }
}

test "capitals don't matter in the first word, and the rest may be anything" {
  (left, right) = (each("left", "LEFT", "lEfT"), each("right", "Right"))
  part = each("arm", "Upper arm", "left", "ärm", " arm", "")
  expect find_twins(named(["{right} {part}", "tail", "{left} {part}"])) == [2, none, 0]
}

test "names that differ in any other way aren't twins'" {
  names: List<Text> = each(
    ["left arm", "right Arm"],
    ["left arm", "right  arm"],
    ["left arm", "right arms"],
    ["left arm", "bright arm"],
    ["left", "right"],
    ["leftarm", "rightarm"],
    ["left-arm", "right-arm"],
    ["arm left", "arm right"],
    ["left arm", "LEFT arm"],
    ["lefé", ""],
  )
  expect find_twins(named(names)) == [none, none]
}

test "if more than one bone fits either name, none of them has a twin" {
  another = each("left arm", "Left arm", "RIGHT arm")
  twins = find_twins(named(["left arm", "right arm", "left leg", another, "right leg"]))
  expect twins == [none, none, 4, none, 2] and pair_count(twins) == 1
}

// Two bones are twins if their names are the same, except that one begins with "left " and the
// other with "right ", in any capitals. If more than one bone fits either name, none has a twin.
fn plain_twin(names: [Text], bone: Size) -> Size? {
  for (word, other_word) in [("left ", "right "), ("right ", "left ")] {
    if not names[bone].lower_ascii().starts_with(word) { continue }
    rest = names[bone][word.size..]
    (alike, opposite) = (fitting(names, word, rest), fitting(names, other_word, rest))
    if alike.size == 1 and opposite.size == 1 { return opposite[0] }
  }

  none
}

fn fitting(names: [Text], word: Str, rest: Str) -> List<Size> {
  List
    .filled_by(names.size, bone => Size(bone))
    .filter(bone => names[bone].strip_suffix(rest)?.lower_ascii() == word)
}

const words: List<Text> = ["left ", "Left ", "right ", "RIGHT ", "left", ""]
const parts: List<Text> = ["arm", "Arm", "left arm", ""]

type Word = Size where it < 6
type Part = Size where it < 4
type Names = List<(Word, Part)> where it.size <= 12

test "twins are those of a plain model" (drawn: Names) {
  names = drawn.map(((word, part)) => words[word] + parts[part])
  expect find_twins(named(names)) == List.filled_by(names.size, bone => plain_twin(names, bone))
}
