// The checks that a book's text has to pass, whether it's uploaded or corrected.
import error
import ./state { SpotCount }
import ./templates { Template }

pub const max_text_bytes = 4 << 20

// A text is checked before the change that saves it, so that other writers don't wait. The claims
// carry what was found into the proof of the stored rules.
pub type CheckedText { pub readonly template: Frozen<Template>, pub readonly spot_count: SpotCount }
  claim @spot_count == @template.spots.size
  claim @template.is_clear()

// That proof doesn't learn that the text is clear from the type alone.
pub fn CheckedText.clear_template(self) -> Frozen<Template> {
  claim result.is_clear()

  @template
}

pub fn check_text(take template: Template) -> CheckedText {
  spot_count =
    error.check_field("spots", SpotCount.of(template.spots.size), "must have 8 to 50,000 items")

  if template.byte_count() > max_text_bytes {
    fail error.new(413, "the text and its variants are over 4 MiB", code: "too_large")
  }

  if template.find_unclear_spot() is some(index) {
    unclear = error.bad_request(
      "must read differently before the next spot, by more than spacing or what pasting may change",
      code: "unclear_spot",
    )

    fail error.with_field(unclear, "spots[{index}].variants")
  }

  CheckedText { template: Frozen.of(template), spot_count }
}
