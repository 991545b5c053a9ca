// The jobs that the scenes share, and what stations are told about them.

// ## Job files

pub const brace = """
  \{"datum": "end-a", "operations": [
    \{"op": "cut", "datum": "end-a", "at_mm": 100, "instruction": "shoulder"},
    \{"op": "flip", "instruction": "roll it over"},
    \{"op": "cut", "datum": "end-a", "at_mm": 62.5, "instruction": "peg hole"}
  ]}
  """

pub const post = """
  \{"datum": "end-a", "operations": [
    \{"op": "datum_flip", "datum": "end-b", "expect_mm": 3600, "tolerance_mm": 1.5,
      "instruction": "end for end"},
    \{"op": "cut", "datum": "end-b", "at_mm": 100, "instruction": "shoulder"}
  ]}
  """

// README.md's example.
pub const post_1 = """
  \{"datum": "foot", "operations": [
    \{"op": "cut", "datum": "foot", "at_mm": 100, "instruction": "tenon shoulder"},
    \{"op": "datum_flip", "datum": "head", "expect_mm": 3600, "tolerance_mm": 1.5,
      "instruction": "turn end for end, and measure head to shoulder"},
    \{"op": "cut", "datum": "head", "at_mm": 450, "instruction": "brace mortise, 38 wide"},
    \{"op": "flip", "instruction": "roll a quarter turn"},
    \{"op": "cut", "datum": "head", "at_mm": 487.5, "instruction": "peg hole"}
  ]}
  """

// Returns post-1 with only its first steps.
pub fn post_1_up_to(steps: Int) -> Text {
  post_1.split_text(",\n  \{").list().first_items(steps).join(",\n  \{") + "]}"
}

// Returns post-1 with a sixth step.
pub fn post_1_with(sixth: Str) -> Text { post_1.replace("]", ", {sixth}]") }

pub const housing = `{"op": "cut", "datum": "head", "at_mm": 900, "instruction": "housing"}`

pub const flip_back =
  `{"op":"datum_flip","datum":"foot","expect_mm":100,"tolerance_mm":1,"instruction":"turn it back"}`

// ## Parts of replies

pub const brace_cut = "step=1 op=cut datum=end-a at=100 : shoulder"
pub const begun_brace_cut = "step=1 begun=yes op=cut datum=end-a at=100 : shoulder"

pub const post_flip = "ticket=1 step=1 datum=end-b expect=3600 tolerance=1.5"
pub const post_needs = "the flip at step 1 needs a measurement within 1.5 mm of 3600"

pub const post_1_shoulder = "ticket=1 step=1 op=cut datum=foot at=100"
pub const post_1_mortise = "ticket=3 step=3 op=cut datum=head at=450"
pub const post_1_flip = "ticket=2 step=2 datum=head expect=3600 tolerance=1.5"
pub const post_1_needs = "the flip at step 2 needs a measurement within 1.5 mm of 3600"
pub const post_1_is_short = "out-of-tolerance {post_1_flip} measured=3590"

pub const spoiled_warning = "spoiled=yes : this beam was reported spoiled, so don't cut it"
pub const bad_arguments = "ERROR bad-arguments : an argument is missing, extra or malformed"

pub const bad_reading =
  "ERROR bad-arguments : that isn't a valid reading, and the flip now has none, so measure again"
