import ./helpers { sample_layout, sample_layout_json }

fn mistake_after(from: Str, to: Str) -> Text {
  layout = json.decode<Layout>(sample_layout_json.replace(from, to))
  "{layout.mistake() else "none"}"
}

test "the sample layout has no mistake" { expect sample_layout().mistake() is none }

test "a mistake in a layout is named" {
  expect mistake_after(`["corral"]`, `["corral", "outside"]`).contains("can't be called")
  expect mistake_after(`["corral"]`, `["corral", "sara-pen"]`).contains("listed twice")
  expect mistake_after(`"gaup-pen": "gaup"`, `"gaup-pen": "guap"`).contains("has no earmark")
  expect mistake_after(`"to": "gaup-pen"`, `"to": "corral"`).contains("leads back")
  expect mistake_after(`"to": "gaup-pen"`, `"to": "gaup"`).contains("isn't a pen")
}
