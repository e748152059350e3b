// A field for each of a problem's dimensions, for a test's sizes or a group's limits.
import ../rules/amounts { examples, read_amount }
import ../rules/ids { DimensionId }
import ../rules/problem { Dimension }
import ../rules/test_case { Amount }

pub type Typed = Map<DimensionId, Text>

pub fn typed_from(amounts: Map<DimensionId, Amount>) -> Typed {
  Map.of_pairs(amounts.map((id, amount) => (id, amount.with_commas())))
}

// A field that's blank, or doesn't hold a number, is left out.
pub fn amounts_in(typed: Typed) -> Map<DimensionId, Amount> {
  Map.of_pairs(typed.filter_map((id, text) => (id, try read_amount(text))))
}

pub fn complaint_about(typed: Typed, dimensions: [Dimension], may_be_blank: Bool) -> Text? {
  for dimension in dimensions {
    text = typed.get(dimension.id) else ""
    if read_amount(text) is none and not (may_be_blank and text.is_blank()) {
      return "{dimension.name} has to be a whole number, such as {examples}."
    }
  }

  none
}

// `relation` follows each dimension's name in its label, as in "N ≤".
pub view AmountFields(
  dimensions: [Dimension],
  edit typed: Typed,
  relation: Str,
  placeholder: Str = "",
) {
  <div class="amount-fields">
    for dimension in dimensions {
      <label>
        "{dimension.name} {relation}"
        <input
          placeholder={placeholder}
          autocomplete="off"
          value={@typed.get(dimension.id) else ""}
          on.input={@typed[dimension.id] = value}
        />
      </label>
    }
  </div>
}
