// A font for tests, which is small enough to work out its answers by hand.
import ./font { Font }
import ./joining

pub const joining_file = """
  0627; ALEF; R; ALEF
  0628; BEH; D; BEH
  062A; TEH; D; BEH
  0644; LAM; D; LAM
  """

// Each outline ends with its shape's number.
pub const shapes_file = """
  shape; dot; ; o0
  shape; dots; dot dot; o1
  shape; bowl; ; o2
  shape; tooth; ; o3
  shape; stem; ; o4
  shape; beh.isolated; bowl dot; o5
  shape; beh.final; bowl dot; o6
  shape; beh.initial; tooth dot; o7
  shape; beh.medial; tooth dot; o8
  shape; teh.isolated; bowl dots; o9
  shape; teh.final; bowl dots; o10
  shape; teh.initial; tooth dots; o11
  shape; teh.medial; tooth dots; o12
  shape; alef.isolated; stem; o13
  shape; alef.final; stem; o14
  shape; lam.isolated; stem bowl; o15
  shape; lam.final; stem bowl; o16
  shape; lam.initial; stem; o17
  shape; lam.medial; stem; o18
  shape; lam-alef.isolated; ; o19
  shape; lam-alef.final; ; o20
  shape; fatha; ; o21
  shape; shadda; ; o22
  shape; space; ; o23

  letter; 0020; space
  letter; 0627; alef.isolated; alef.final
  letter; 0628; beh.isolated; beh.final; beh.initial; beh.medial
  letter; 062A; teh.isolated; teh.final; teh.initial; teh.medial
  letter; 0644; lam.isolated; lam.final; lam.initial; lam.medial
  letter; 064E; fatha
  letter; 0651; shadda

  merge; lam.initial; alef.final; lam-alef.isolated
  merge; lam.medial; alef.final; lam-alef.final
  """

pub fn new(more_rows: Str = "") -> Font {
  font.parse(joining.parse(joining_file), "{shapes_file}\n{more_rows}")
}
