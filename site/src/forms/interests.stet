// A field for the items that a councillor declared an interest in.
import unicode
import widgets/combobox
import ../rules/meeting { Entry }
import ./drafts/councillor_draft { items_meant, label_of }
import ./frame { as_options }

// Text that's typed and never picked becomes a chip too, which saving has to match to an item or
// refuse. Otherwise an interest could be dropped without the clerk noticing.
pub view Interests(id: HtmlName, label: Str, entries: [Entry], edit items: List<Text>) {
  var search = ""

  <div class="labelled">
    <label for={id}>{label}</label>
    <combobox.MultiSelect
      id={id}
      allows_custom={true}
      chosen={as_options(@items)}
      options={rows_for(unicode.trim(@search), entries)}
      placeholder="A minute’s number or title"
      on.search={@search = value}
      on.change={@items = chips_of(value)}
    />
  </div>
}

// A chip hides the row that has its value, which is its text. So these two rows, which aren't
// minutes, have values that can't be typed into a field of one line.
const no_minute = combobox.Option { value: "\nno minute", label: "None of these" }

fn as_typed(text: Str) -> combobox.Option { combobox.Option { value: "\nas typed", label: text } }

// Enter picks the list's first row, so that's a minute only if the text names it alone.
fn rows_for(typed: Str, entries: [Entry]) -> List<combobox.Option> {
  meant = as_options(items_meant(typed, entries).map(label_of))
  if typed.is_empty() { return [no_minute] + meant }
  if meant.size > 1 { [as_typed(typed)] + meant } else { meant }
}

fn chips_of(chosen: [combobox.Option]) -> List<Text> {
  Set.of(chosen.filter(it => it != no_minute).map(it => copy it.label)).keys()
}
